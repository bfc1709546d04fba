// Lapses that come in spells, and are still just as common on each tone as was entered.
import ./fraction { Chance, Fraction, opposite }
import ./schedule { LaterTone, Schedule }

part proofs/spell

// How many tones a lapse lasts on average.
pub type Spell = Fraction where it.denominator.compare(it.numerator) <= 0

// `weight / out_of` is S, which is 1 - 1/spell.
pub spec fn is_staying(spell: Fraction, weight: Int, out_of: Int) -> Bool {
  weight * spell.numerator.value() == (spell.numerator.value() - spell.denominator.value()) * out_of
}

// `weight / out_of` is a D for which `now` is `before` × S + (1 - `before`) × D.
pub spec fn is_drifting(
  spell: Fraction,
  before: Fraction,
  now: Fraction,
  weight: Int,
  out_of: Int,
) -> Bool {
  length = spell.numerator.value()
  stayed = before.numerator.value() * (length - spell.denominator.value())
  attended = before.denominator.value() - before.numerator.value()
  now.stands_for(
    stayed * out_of + attended * length * weight,
    before.denominator.value() * length * out_of,
  )
}

// Some D from 0 to 1 fits this tone.
pub spec fn fits(spell: Fraction, lapse: Schedule<Chance>, tone: Int) -> Bool {
  opaque

  any chance: Chance {
    is_drifting(
      spell,
      lapse.in_force(tone - 1),
      lapse.in_force(tone),
      chance.numerator.value(),
      chance.denominator.value(),
    )
  }
}

pub spec fn always_fits(spell: Fraction, lapse: Schedule<Chance>) -> Bool {
  every tone: LaterTone { fits(spell, lapse, tone) }
}

// Returns the chance of a lapse just after another.
pub fn staying(spell: Spell) -> Fraction {
  claim is_staying(spell, result.numerator.value(), result.denominator.value())

  opposite(Fraction { numerator: spell.denominator, denominator: spell.numerator })
}

// Returns the chance of a lapse just after an attended tone, given the overall chances of a lapse
// on those two tones. It's none if no chance fits.
pub fn drifting(spell: Spell, before: Chance, now: Chance) -> Chance? {
  claim if result is some(chance) {
    is_drifting(spell, before, now, chance.numerator.value(), chance.denominator.value())
  }

  claim if result is none {
    every chance: Chance {
      not is_drifting(spell, before, now, chance.numerator.value(), chance.denominator.value())
    }
  }

  prove every chance: Chance {
    if is_drifting(spell, before, now, chance.numerator.value(), chance.denominator.value()) {
      is_within_reach(spell, before, now)
    }
  } by {
    drifting_is_bounded(spell, before, now, chance)
  }

  new_lapses = try now.checked_sub(before.mul(staying(spell)))

  // This comes first, since after a certain lapse there's nothing to divide by.
  if new_lapses.is_zero() { return fraction.whole(0) }
  quotient = try new_lapses.checked_div(opposite(before))
  proof quotient_is_a_chance(spell, before, now, quotient)
  Chance.of(quotient)
}

pub spec fn turns_at(lapse: Schedule<Chance>, tone: Int) -> Bool {
  tone == 2 or lapse.changes.has(tone) or lapse.changes.has(tone - 1)
}

// Returns the tones whose chances of staying or drifting can differ from those of the tone before.
// They depend on the lapse chances of two tones, so each change is felt twice.
pub fn turning_tones(lapse: Schedule<Chance>) -> List<LaterTone> {
  claim every tone: LaterTone { result.has(tone) == turns_at(lapse, tone) }

  tones: List<LaterTone> = [2]
  changes = lapse.changes.keys()
  tones + changes + changes.map(tone => tone + 1)
}

fn is_misfit(spell: Spell, lapse: Schedule<Chance>, tone: LaterTone) -> Bool {
  claim result == not fits(spell, lapse, tone)

  drifting(spell, lapse.on(tone - 1), lapse.on(tone)) is none
}

// Returns the first tone for which no chance of drifting fits, however late that is.
pub fn first_misfit(spell: Spell, lapse: Schedule<Chance>) -> LaterTone? {
  claim (result is none) == always_fits(spell, lapse)
  claim if result is some(first) {
    not fits(spell, lapse, first) and every tone in 2..first { fits(spell, lapse, tone) }
  }

  var first: LaterTone? = none
  turns = turning_tones(lapse)
  for at, tone in turns {
    invariant every i in 0..at {
      fits(spell, lapse, turns[i]) or (first is some(found) and found <= turns[i])
    }

    if is_misfit(spell, lapse, tone) { first = min(first else tone, tone) }
  }

  prove every tone: LaterTone {
    if first is none or tone < (first else 0) { fits(spell, lapse, tone) }
  } by {
    fits_between_turns(spell, lapse, tone)
  }

  first
}
