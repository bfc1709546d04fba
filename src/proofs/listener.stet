// Why a Responder's whole numbers are the listener's chances, on every tone.
part of listener

// A chance that's right in one form is right in any other.

proof fn spell_chance_carries_over(
  listener: Listener,
  tone: Int,
  before: Attention,
  chance: Fraction,
  weight: Int,
  out_of: Int,
) {
  require listener.is_in_spell_with(
    tone,
    before,
    chance.numerator.value(),
    chance.denominator.value(),
  )
  require chance.stands_for(weight, out_of)
  claim listener.is_in_spell_with(tone, before, weight, out_of)

  if listener.spell is some(length) and tone != 1 and before is :clear {
    spell.drifting_carries_over(
      length,
      listener.lapse.in_force(tone - 1),
      listener.lapse.in_force(tone),
      chance,
      weight,
      out_of,
    )
  }
}

// Phases.

// Some chance on this tone may differ from that on the one before.
spec fn Listener.turns_at(self, tone: Int) -> Bool {
  @gives_up.changes.has(tone)
    or if @spell is none { @lapse.changes.has(tone) } else { spell.turns_at(@lapse, tone) }
}

proof fn phase_goes_on(listener: Listener, tone: Int, phase: Phase) {
  require tone >= 2 and not listener.turns_at(tone) and listener.is_in_phase(tone - 1, phase)
  claim listener.is_in_phase(tone, phase)

  prove identical(listener.gives_up.in_force(tone), listener.gives_up.in_force(tone - 1))
  prove identical(listener.lapse.in_force(tone), listener.lapse.in_force(tone - 1))
  prove listener.spell is none
    or identical(listener.lapse.in_force(tone - 1), listener.lapse.in_force(tone - 2))
}

proof fn phases_cover(listener: Listener, phases: Schedule<Phase>, tone: Int) {
  require 1 <= tone <= Int.max_value() and listener.is_in_phase(1, phases.first)
  require every from, phase in phases.changes { listener.is_in_phase(from, phase) }
  require every from: LaterTone { phases.changes.has(from) or not listener.turns_at(from) }
  decreases tone

  claim listener.is_in_phase(tone, phases.in_force(tone))

  if tone > 1 and not phases.changes.has(tone) {
    phases_cover(listener, phases, tone - 1)
    phase_goes_on(listener, tone, phases.in_force(tone - 1))
  }
}

// How common lapses are.

proof fn split_has_spell_chances(listener: Listener, tone: Int, phase: Phase, split: Split) {
  require listener.is_in_phase(tone, phase) and phase.splits.has(split)
  claim listener.is_in_spell_with(
    tone,
    :clear,
    split.response.after_clear.in_spell.value() + split.miss.after_clear.in_spell.value(),
    phase.goes_on.value(),
  )
  claim listener.is_in_spell_with(
    tone,
    :in_spell,
    split.response.after_spell.in_spell.value() + split.miss.after_spell.in_spell.value(),
    phase.goes_on.value(),
  )
  claim split.shares_out(phase.goes_on)
}

proof fn lapses_stay_as_entered(listener: Listener, responder: Responder, levels: [Level]) {
  require listener.spell is not none and levels.size >= 1
  require every tone in 1..=levels.size {
    listener.is_in_phase(tone, responder.phases.in_force(tone))
  }

  decreases levels.size

  claim listener.lapses_as_entered(responder, levels)

  tone = levels.size
  phase = responder.phases.in_force(tone)
  earlier = levels[..tone - 1]
  if phase.split_at(levels[tone - 1]) is some(split) and listener.spell is some(length) {
    split_has_spell_chances(listener, tone, phase, split)
    (clear, in_spell) = responder.attention_after(earlier)
    drifts = split.response.after_clear.in_spell.value() + split.miss.after_clear.in_spell.value()
    stays = split.response.after_spell.in_spell.value() + split.miss.after_spell.in_spell.value()
    after = responder.attention_after(levels)
    prove after.1 == clear * drifts + in_spell * stays
    prove after.0 + after.1 == (clear + in_spell) * phase.goes_on.value()
    if tone > 1 {
      lapses_stay_as_entered(listener, responder, earlier)
      spell.keeps_lapses_as_entered(
        length,
        listener.lapse.in_force(tone - 1),
        listener.lapse.in_force(tone),
        clear,
        in_spell,
        drifts,
        stays,
        phase.goes_on.value(),
      )
    }
  }
}
