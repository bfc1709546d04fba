# Notes

## Open questions about the spec
None.

## Rules that must always hold
1. Every chance, expected length and average is exact: it's what I'd get by following each history
   of replies and attention on its own.
2. The report leaves out no outcome that can happen. Its total is that of the rows I see, which are
   the thresholds, giving up and reaching the cap, and it's exactly one.
3. A test that runs out of tones or is given up is inconclusive, and is never counted as a pass or a
   referral.
4. I'm recommended the shortest procedure on average among those that meet all my limits for every
   listener, even one with `children: 0`. If there's no such procedure, none is recommended.
5. A mistake or a gap in what I entered is refused, and never filled in by a guess. I needn't
   give a chance for a level that a listener can never be played.
6. `--max-histories` only decides whether a study finishes. One that's too large gives no results and
   no recommendation, and no history, listener or procedure is ever dropped to make it fit. Any two
   runs that finish print the same report, and a study that finishes under one N finishes under any
   larger one.
7. Each worst rate is the highest among all my listeners. Neither `children` nor another procedure
   ever changes it.
8. I'm told that a limit wasn't tried just when no listener is of the kind that could break it, and
   I'm then shown no number for its rate.
9. Spells change how lapses bunch, never how common they are. For a child who's played every tone,
   each tone's chance of a lapse is exactly what I entered.
10. Only the proportions of `children` matter. Doubling every listener's changes nothing in the
    report.

## Other rules that a user would notice
- A threshold that's found on the last allowed tone counts. A test has "reached the cap" when it has
  played that many tones and would need another.
- The first tone is never ascending or a reversal. The reversal that ends a search counts like any
  other tone, and so does a tone that's repeated at the loudest level after a miss.
- A percentage is rounded to three places, with a tie going up. A chance that isn't 0 or 1 is never
  shown as one of those, but as `<0.001%` or `>99.999%`.
- A `spell` is a number of tones, so it can't be written with a `%`.
- A spell that doesn't fit is refused even if the child has surely given up by that tone.
- After a tone that's surely a lapse, a spell only fits if the next tone's chance is 1 - 1/spell. So
  no spell fits a `lapse: 100%` that goes on to tone 2.
- A setting that's unknown or repeated, a repeated heading and overlapping `hears` lines are all
  refused. Only one mistake is reported, and not always the earliest.
- If some listeners lack `children` and the others total 0, the first that lacks it is named.
- Case matters only in names. Two names are the same if they differ only in the kind or number of
  spaces between words, in invisible characters, or in how an accent was typed. Look-alike letters of
  two alphabets differ.
- A line ends with LF or CR LF. Any other line break with text on both sides, such as a lone CR, is
  refused, even in a comment.
- A whole number in a study has to fit in 32 bits, and each number in a chance may have up to 5,000
  digits. The N of `--max-histories` is written in digits alone, and may have any number of them.
- Histories that are still running after the last allowed tone count toward N too. So do those that
  the child is about to give up, even if that's certain.
- If one procedure, with one listener, is too large and also lacks a `hears` line, the refusal is for
  whichever it meets at the earlier tone. So it's the same on every run and machine.
- Either refusal waits for the procedures and listeners that come earlier in the report's order.
  Later ones that are under way stop after the tone that they're on.
- With chances written as decimals or percentages, a study of many listeners takes about as long as
  its parts do, with or without `children`.
