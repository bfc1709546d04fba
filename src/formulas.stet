// The definition of a listener's chances, which only proofs use. A chance is `weight / out_of`.
part of listener

// The chance that this tone is part of a spell, given what the tone before left.
spec fn Listener.is_in_spell_with(
  self,
  tone: Int,
  before: Attention,
  weight: Int,
  out_of: Int,
) -> Bool {
  length = @spell else return weight == 0
  if tone == 1 { return @lapse.first.stands_for(weight, out_of) }
  match before {
    :in_spell => is_staying(length, weight, out_of)
    :clear => is_drifting(length, @lapse.in_force(tone - 1), @lapse.in_force(tone), weight, out_of)
  }
}

// The chance of a response outside a spell, as a numerator and a denominator. It's worked out from
// the other side: a child who's attending responds unless they neither hear nor guess.
spec fn Listener.responding(self, tone: Int, hears: Fraction) -> (Int, Int) {
  ways = hears.denominator.value() * @guess.denominator.value()
  not_heard = hears.denominator.value() - hears.numerator.value()
  not_guessed = @guess.denominator.value() - @guess.numerator.value()
  responds = ways - not_heard * not_guessed
  if @spell is not none { return (responds, ways) }

  // With no spells, the tone may still be a lapse of its own.
  lapse = @lapse.in_force(tone)
  attends = lapse.denominator.value() - lapse.numerator.value()
  (
    attends * responds * @guess_in_lapse.denominator.value()
      + lapse.numerator.value() * ways * @guess_in_lapse.numerator.value(),
    lapse.denominator.value() * ways * @guess_in_lapse.denominator.value(),
  )
}

spec fn Listener.responds_with(self, tone: Int, hears: Fraction, weight: Int, out_of: Int) -> Bool {
  (responds, ways) = @responding(tone, hears)
  weight * ways == responds * out_of
}

// The two replies' weights are in the proportions that the chances above give.
spec fn Listener.replies_with(
  self,
  tone: Int,
  hears: Fraction,
  before: Attention,
  response: Weights,
  miss: Weights,
) -> Bool {
  opaque

  in_spell = response.in_spell.value() + miss.in_spell.value()
  clear = response.clear.value() + miss.clear.value()
  @is_in_spell_with(tone, before, in_spell, in_spell + clear)
    and @guess_in_lapse.stands_for(response.in_spell.value(), in_spell)
    and @responds_with(tone, hears, response.clear.value(), clear)
}

spec fn Listener.splits_as(self, tone: Int, band: Band, split: Split) -> Bool {
  split.levels == band.levels
    and @replies_with(tone, band.chance, :clear, split.response.after_clear, split.miss.after_clear)
    and @replies_with(
      tone, band.chance, :in_spell, split.response.after_spell, split.miss.after_spell,
    )
}

// The phase has this listener's chances for this tone.
spec fn Listener.is_in_phase(self, tone: Int, phase: Phase) -> Bool {
  opaque

  @gives_up.in_force(tone).stands_for(phase.gives_up.value(), phase.scale.value())
    and phase.splits.size == @bands.size
    and every at, split in phase.splits { @splits_as(tone, @bands[at], split) }
}

// The weights of being out of a spell and in one, for a child who has been played these levels,
// whatever the replies were.
spec fn Responder.attention_after(self, levels: [Level]) -> (Int, Int) {
  level = levels.last() else return (1, 0)
  (clear, in_spell) = @attention_after(levels[..levels.size - 1])
  split = @phases.in_force(levels.size).split_at(level) else return (0, 0)
  (response, miss) = (split.response, split.miss)
  (
    clear * (response.after_clear.clear.value() + miss.after_clear.clear.value())
      + in_spell * (response.after_spell.clear.value() + miss.after_spell.clear.value()),
    clear * (response.after_clear.in_spell.value() + miss.after_clear.in_spell.value())
      + in_spell * (response.after_spell.in_spell.value() + miss.after_spell.in_spell.value()),
  )
}

// The last of these tones is a lapse with just the chance that was entered for it.
spec fn Listener.lapses_as_entered(self, responder: Responder, levels: [Level]) -> Bool {
  (clear, in_spell) = responder.attention_after(levels)
  @lapse.in_force(levels.size).stands_for(in_spell, clear + in_spell)
}
