// Why a Responder's whole numbers are the listener's chances, on every tone.
part of listener

// A chance that's right in one form is right in any other.

proof fn spell_chance_carries_over(
  listener: Listener,
  tone: Int,
  before: Attention,
  chance: Fraction,
  weight: Int,
  out_of: Int,
) {
  require listener.is_in_spell_with(
    tone,
    before,
    chance.numerator.value(),
    chance.denominator.value(),
  )
  require chance.stands_for(weight, out_of)
  claim listener.is_in_spell_with(tone, before, weight, out_of)

  if listener.spell is some(length) {
    first = listener.lapse.first
    if tone == 1 {
      fraction.same_ratio(
        chance,
        weight,
        out_of,
        first.numerator.value(),
        first.denominator.value(),
      )
    } else if before is :in_spell {
      spell.staying_carries_over(length, chance, weight, out_of)
    } else {
      spell.drifting_carries_over(
        length,
        listener.lapse.in_force(tone - 1),
        listener.lapse.in_force(tone),
        chance,
        weight,
        out_of,
      )
    }
  }
}

// Phases.

// Some chance on this tone may differ from that on the one before.
spec fn Listener.turns_at(self, tone: Int) -> Bool {
  @gives_up.changes.has(tone)
    or if @spell is none { @lapse.changes.has(tone) } else { spell.turns_at(@lapse, tone) }
}

proof fn phase_goes_on(listener: Listener, tone: Int, phase: Phase) {
  require tone >= 2 and not listener.turns_at(tone) and listener.is_in_phase(tone - 1, phase)
  claim listener.is_in_phase(tone, phase)

  prove identical(listener.gives_up.in_force(tone), listener.gives_up.in_force(tone - 1))
  prove identical(listener.lapse.in_force(tone), listener.lapse.in_force(tone - 1))
  prove listener.spell is none
    or identical(listener.lapse.in_force(tone - 1), listener.lapse.in_force(tone - 2))
}

proof fn phases_cover(listener: Listener, phases: Schedule<Phase>, tone: Int) {
  require 1 <= tone <= Int.max_value() and listener.is_in_phase(1, phases.first)
  require every from, phase in phases.changes { listener.is_in_phase(from, phase) }
  require every from: LaterTone { phases.changes.has(from) or not listener.turns_at(from) }
  decreases tone

  claim listener.is_in_phase(tone, phases.in_force(tone))

  if tone > 1 and not phases.changes.has(tone) {
    phases_cover(listener, phases, tone - 1)
    phase_goes_on(listener, tone, phases.in_force(tone - 1))
  }
}
