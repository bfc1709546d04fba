# Notes

## Open questions about the spec
None.

## Rules that must always hold
1. Every chance and every expected length is exact: it's what I'd get by following each history
   of replies and attention on its own.
2. The chances of the thresholds, of giving up and of reaching the cap total exactly one.
3. A test that runs out of tones or is given up is inconclusive, and is never counted as a pass or a
   referral.
4. A procedure that breaks any of my limits, for any one listener, is never recommended. That
   includes a listener with `children: 0`.
5. If any procedures meet my limits, I'm recommended the shortest of them on average.
6. A mistake or a gap in what I entered is refused, and never filled in by a guess. I needn't
   give a chance for a level that a listener can never be played.
7. The report leaves out no outcome that can happen, and its total is that of the rows I see.
8. A study that's too large gives no results and no recommendation. No history, listener or
   procedure is ever dropped to make it fit.
9. `--max-histories` never changes an answer. Any two runs of a study that finish print the same
   report, and a study that finishes under one N finishes under any larger one.
10. I'm never shown a number for a rate that no listener could have had.
11. Spells change how lapses bunch, never how common they are. For a child who's played every tone,
    each tone's chance of a lapse is exactly what I entered.
12. A study with no `lapse from tone`, `spell`, `guess in lapse`, `gives up from tone` or `children`
    gets the report that it got before those settings existed. One with no `children` gets the
    report that it got before that setting existed. The exceptions are that a listener's plain `1`
    is refused except on a `hears` line, and that a rate may be "over by less than 0.001%".
13. A procedure's average is exact, and only the proportions of `children` matter. Doubling every
    listener's changes nothing in the report.
14. Each worst rate is the highest among all my listeners. Neither `children` nor another procedure
    ever changes it.
15. I'm told that a limit wasn't tried just when the study has no listener of that kind.

## Other rules that a user would notice
- A threshold that's found on the last allowed tone counts. A test has "reached the cap" when it has
  played that many tones and would need another.
- An inconclusive test is neither a pass nor a referral. It has a limit of its own, which is required.
- There are two wrong rates: referring a child who should pass, and passing a child who should be
  referred. I say which each listener is.
- "Shortest on average" goes by the mean of the listeners' expected numbers of tones, with each
  listener counting as many times as its `children`, or once if the study has no `children`.
- Either every listener has `children` or none does, and they can't total 0. A study with both
  mistakes is refused for the first listener that lacks the setting.
- A listener with `children: 0` still needs its `hears` lines, and can still make a study too large.
- With chances written as decimals or percentages, a study of many listeners takes about as long as
  its parts do, with or without `children`.
- A spell that doesn't fit is refused even if the child has surely given up by that tone.
- After a tone that's surely a lapse, a spell only fits if the next tone's chance is 1 - 1/spell. So
  no spell fits a `lapse: 100%` that goes on to tone 2.
- A `spell` is a number of tones, so it can't be written with a `%`.
- A child who doesn't respond at the loudest level has a threshold "above" it, and is always referred.
- A rate that exactly equals its limit meets it. Limits and lengths are compared exactly.
- Of procedures that are exactly as short, the first in the file is recommended, and the others are
  named.
- A percentage is rounded to three places, with a tie going up. A chance that isn't 0 or 1 is never
  shown as one of those, but as `<0.001%` or `>99.999%`.
- A threshold that can't happen has no row. The row for reaching the cap is always there.
- The first tone is never ascending or a reversal. The reversal that ends a search counts like any
  other tone, and so does a tone that's repeated at the loudest level after a miss.
- If one tone meets both the stopping rule and `edge`, the stopping rule gives the threshold.
- `guess`, `lapse` and `guess in lapse` are 0 if they're left out.
- A setting that's unknown or repeated, a repeated heading and overlapping `hears` lines are all
  refused. Only one mistake is reported, not always the earliest, and no results are printed.
- Two names are the same if they differ only in the kind or number of spaces between words, in
  invisible characters, or in how an accent was typed. Look-alike letters of two alphabets differ.
- `#` begins a comment anywhere on a line. Case matters only in names.
- A line ends with LF or CR LF. Any other line break with text on both sides, such as a lone CR, is
  refused, even in a comment.
- A whole number in a study has to fit in 32 bits, and each number in a chance may have up to 5,000
  digits. The N of `--max-histories` is written in digits alone, and may have any number of them.
- Histories that are still running after the last allowed tone count toward N too. So do those that
  the child is about to give up, even if that's certain.
- A study that's too large and also lacks a `hears` line is refused for the first pair in the report's
  order that has either fault, and for whichever that pair meets at the earlier tone. So it's the
  same on every run and machine.
- Either refusal waits for the pairs that come earlier in the report's order. Later ones that are
  under way stop after the tone that they're on.
