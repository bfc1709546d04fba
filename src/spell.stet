// Lapses that come in spells, and are still just as common on each tone as was entered.
import ./fraction { Chance, Fraction, opposite }
import ./schedule { LaterTone, Schedule }

// How many tones a lapse lasts on average.
pub type Spell = Fraction where it.denominator.compare(it.numerator) <= 0

// `weight / out_of` is S, which is 1 - 1/spell.
pub spec fn is_staying(spell: Fraction, weight: Int, out_of: Int) -> Bool {
  weight * spell.numerator.value() == (spell.numerator.value() - spell.denominator.value()) * out_of
}

// `weight / out_of` is a D for which `now` is `before` × S + (1 - `before`) × D.
pub spec fn is_drifting(
  spell: Fraction,
  before: Fraction,
  now: Fraction,
  weight: Int,
  out_of: Int,
) -> Bool {
  length = spell.numerator.value()
  stayed = before.numerator.value() * (length - spell.denominator.value())
  attended = before.denominator.value() - before.numerator.value()
  now.stands_for(
    stayed * out_of + attended * length * weight,
    before.denominator.value() * length * out_of,
  )
}

// Returns the chance of a lapse just after another.
pub fn staying(spell: Spell) -> Fraction {
  claim is_staying(spell, result.numerator.value(), result.denominator.value())

  opposite(Fraction { numerator: spell.denominator, denominator: spell.numerator })
}

// Returns the chance of a lapse just after an attended tone, given the overall chances of a lapse
// on those two tones. It's none if no chance fits.
pub fn drifting(spell: Spell, before: Chance, now: Chance) -> Chance? {
  claim if result is some(chance) {
    is_drifting(spell, before, now, chance.numerator.value(), chance.denominator.value())
  }

  new_lapses = try now.checked_sub(before.mul(staying(spell)))

  // This comes first, since after a certain lapse there's nothing to divide by.
  if new_lapses.is_zero() { return fraction.whole(0) }
  Chance.of(try new_lapses.checked_div(opposite(before)))
}

pub spec fn turns_at(lapse: Schedule<Chance>, tone: Int) -> Bool {
  tone == 2 or lapse.changes.has(tone) or lapse.changes.has(tone - 1)
}

// Returns the tones whose chances of staying or drifting can differ from those of the tone before.
// They depend on the lapse chances of two tones, so each change is felt twice.
pub fn turning_tones(lapse: Schedule<Chance>) -> List<LaterTone> {
  claim every tone: LaterTone { result.has(tone) == turns_at(lapse, tone) }

  tones: List<LaterTone> = [2]
  changes = lapse.changes.keys()
  tones + changes + changes.map(tone => tone + 1)
}

// Returns the first tone for which no chance of drifting fits, however late that is.
pub fn first_misfit(spell: Spell, lapse: Schedule<Chance>) -> Int? {
  turning_tones(lapse)
    .filter(tone => drifting(spell, lapse.on(tone - 1), lapse.on(tone)) is none)
    .min()
}

pub proof fn staying_carries_over(spell: Fraction, chance: Fraction, weight: Int, out_of: Int) {
  require is_staying(spell, chance.numerator.value(), chance.denominator.value())
  require chance.stands_for(weight, out_of)
  claim is_staying(spell, weight, out_of)

  length = spell.numerator.value()
  fraction.same_ratio(chance, weight, out_of, length - spell.denominator.value(), length)
}

pub proof fn drifting_carries_over(
  spell: Fraction,
  before: Fraction,
  now: Fraction,
  chance: Fraction,
  weight: Int,
  out_of: Int,
) {
  require is_drifting(spell, before, now, chance.numerator.value(), chance.denominator.value())
  require chance.stands_for(weight, out_of)
  claim is_drifting(spell, before, now, weight, out_of)

  length = spell.numerator.value()
  stayed = before.numerator.value() * (length - spell.denominator.value())
  attended = before.denominator.value() - before.numerator.value()
  fraction.same_ratio(
    chance,
    weight,
    out_of,
    now.numerator.value() * before.denominator.value() * length - now.denominator.value() * stayed,
    now.denominator.value() * attended * length,
  )
}
