// Why only the proportions of the children matter to an average.
part of assessment

proof fn totals_scale(trials: [Trial], scaled: [Trial], factor: Int, common: Nat, count: Int) {
  require are_scaled(trials, scaled, factor) and is_common_denominator(trials, common)
  require 0 <= count <= trials.size
  claim children_in(scaled[..count]) == factor * children_in(trials[..count])
  claim tones_over(scaled[..count], common) == factor * tones_over(trials[..count], common)

  if count > 0 {
    totals_scale(trials, scaled, factor, common, count - 1)
    prove trial_tones_over(scaled[count - 1], common)
      == factor * trial_tones_over(trials[count - 1], common)
  }
}
