// Why a spell fits every tone if it fits a few, and keeps lapses as common as they were entered.
part of spell

pub proof fn drifting_carries_over(
  spell: Fraction,
  before: Fraction,
  now: Fraction,
  chance: Fraction,
  weight: Int,
  out_of: Int,
) {
  require is_drifting(spell, before, now, chance.numerator.value(), chance.denominator.value())
  require chance.stands_for(weight, out_of)
  claim is_drifting(spell, before, now, weight, out_of)

  length = spell.numerator.value()
  stayed = before.numerator.value() * (length - spell.denominator.value())
  attended = before.denominator.value() - before.numerator.value()
  fraction.same_ratio(
    chance,
    weight,
    out_of,
    now.numerator.value() * before.denominator.value() * length - now.denominator.value() * stayed,
    now.denominator.value() * attended * length,
  )
}

// `now` is from `before` × S, with no new lapses, to that plus 1 - `before`.
spec fn is_within_reach(spell: Fraction, before: Fraction, now: Fraction) -> Bool {
  length = spell.numerator.value()
  stayed = before.numerator.value() * (length - spell.denominator.value())
  attended = before.denominator.value() - before.numerator.value()
  stayed * now.denominator.value()
    <= now.numerator.value() * before.denominator.value() * length
    <= (stayed + attended * length) * now.denominator.value()
}

proof fn drifting_is_bounded(spell: Spell, before: Chance, now: Chance, chance: Chance) {
  require is_drifting(spell, before, now, chance.numerator.value(), chance.denominator.value())
  claim is_within_reach(spell, before, now)

  length = spell.numerator.value()
  stayed = before.numerator.value() * (length - spell.denominator.value())
  attended = before.denominator.value() - before.numerator.value()
  share_is_bounded(
    now.numerator.value() * before.denominator.value() * length - stayed * now.denominator.value(),
    attended * length * now.denominator.value(),
    chance.numerator.value(),
    chance.denominator.value(),
  )
}

proof fn quotient_is_a_chance(spell: Spell, before: Chance, now: Chance, quotient: Fraction) {
  spec length = spell.numerator.value()
  spec ways = before.denominator.value()
  spec stayed = before.numerator.value() * (length - spell.denominator.value())
  spec fresh = now.numerator.value() * ways * length - stayed * now.denominator.value()
  spec room = now.denominator.value() * length * (ways - before.numerator.value())

  require quotient.numerator.value() == fresh * ways and quotient.denominator.value() == room * ways

  claim if is_within_reach(spell, before, now) {
    quotient.numerator.value() <= quotient.denominator.value()
  }
}

proof fn share_is_bounded(share: Int, whole: Int, weight: Int, out_of: Int) {
  require whole >= 0 and 0 <= weight <= out_of and out_of > 0 and share * out_of == whole * weight
  claim 0 <= share <= whole
}

proof fn fits_between_turns(spell: Fraction, lapse: Schedule<Chance>, tone: LaterTone) {
  require every turn in 2..=tone { fits(spell, lapse, turn) or not turns_at(lapse, turn) }
  decreases tone

  claim fits(spell, lapse, tone)

  if not turns_at(lapse, tone) { fits_between_turns(spell, lapse, tone - 1) }
}

// If lapses were as common as was entered on the tone before, they are on this one too.
pub proof fn keeps_lapses_as_entered(
  spell: Spell,
  before: Fraction,
  now: Fraction,
  clear: Int,
  in_spell: Int,
  drifts: Int,
  stays: Int,
  out_of: Int,
) {
  require before.stands_for(in_spell, clear + in_spell)
  require is_staying(spell, stays, out_of) and is_drifting(spell, before, now, drifts, out_of)
  claim now.stands_for(clear * drifts + in_spell * stays, (clear + in_spell) * out_of)

  (length, ways, lapses) =
    (spell.numerator.value(), before.denominator.value(), before.numerator.value())
  all = clear + in_spell
  lapsed = clear * drifts + in_spell * stays
  expected =
    lapses * (length - spell.denominator.value()) * out_of + (ways - lapses) * length * drifts
  prove now.numerator.value() * ways * length * out_of * all
    == expected * now.denominator.value() * all
  cancel(now.numerator.value() * all * out_of, lapsed * now.denominator.value(), ways * length)
}

proof fn cancel(a: Int, b: Int, factor: Int) {
  require factor > 0 and a * factor == b * factor
  claim a == b
}
