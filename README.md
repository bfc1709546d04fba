# hearing-odds

Works out exactly how often a stepwise hearing test lands on each threshold, for model children who
sometimes guess, drift off, tire or give up. It follows every response history, merging those that are
equivalent, and then recommends the shortest of your procedures that meets your limits.

    stet build -o tmp/hearing-odds
    tmp/hearing-odds examples/school.txt              # with exact fractions, which can be long
    tmp/hearing-odds --rounded examples/school.txt    # without them

For each procedure and listener, it prints the chance of each threshold and of an inconclusive test,
the chance of a wrong decision, and the expected number of tones. It ends like this:

    Each rate below is that of the listener who fares worst.
    Procedure       Average tones  Wrong referral  Wrong pass  Inconclusive  Meets limits
    Standard               10.805          1.359%      0.299%        0.074%  yes
    Raised floor            8.327          1.199%      0.420%        0.514%  yes
    Four reversals          8.377          0.916%      3.707%        0.001%  no
    First response          4.596         29.357%      0.335%        0.008%  no
    (limits)                               5.000%      2.000%        5.000%

    Four reversals is over the wrong pass limit for Eager, mild loss: 3.707%
    First response is over the wrong referral limit for Restless: 29.357%

    Recommended: Raised floor, with 8.327 tones on average.

Limits are compared exactly, so a rate can be over its limit though the two are shown alike. Its line
then says so, as with `wrong pass: 0.420%`:

    Raised floor is over the wrong pass limit for Eager, mild loss: 0.420%, over by less than 0.001%

You can study one kind of child alone. If no listener should be referred, each wrong pass rate is
shown as `untried`, and a last line says that its limit wasn't tried. So is the wrong referral rate,
if no listener should pass. The recommendation then goes by the other two limits.

A file named `-` is standard input. The exit code is 0 if a procedure is recommended, 1 if none meets
the limits, 2 for a mistake in the input, 3 if the output couldn't be written, and 4 if the study is
too large. If its reader goes away, as with `| head`, it's 141.

## The study file

It has one `[limits]` section, and one or more procedures and listeners. Levels and steps are whole
numbers of dB. A `#` begins a comment, so a name can't have one.

A listener's chance is written `5%`, `0.05` or `1/20`. A plain number that equals one, such as `1` or
`1.00`, is refused except on a `hears` line, so write `1%` or `100%`. **A forgotten `%` can't be caught
in a plain number below one, or in a plain `1` on a `hears` line:** `lapse: 0.5` means 50%, and
`hears 20: 1` means 100%. A limit needs its `%` unless it's a fraction or zero, so that a forgotten
sign can't switch it off.

    [limits]                  # the most that's acceptable for any one listener
    wrong referral: 5%        # a child who should pass is referred
    wrong pass: 2%            # a child who should be referred passes
    inconclusive: 5%          # the test runs out of tones, or the child gives up

    [procedure Standard]
    levels: 0 to 70           # the quietest and loudest tones
    start: 30
    down: 10                  # the step after a response
    up: 5                     # the step after a miss
    search: 20                # optional: the step both ways, until the first reversal
    stop: 2 of 3 ascending
    edge: 2                   # optional, and 2 if it's left out
    cap: 30                   # the most tones that may be played
    pass: 20                  # the highest threshold that passes, from among the levels

    [listener Restless]
    should: pass              # or: be referred
    children: 60              # optional: how many of this kind you expect this year
    lapse: 15%                # optional: the chance of not attending to a tone
    lapse from tone 11: 30%   # optional: the same, from this tone on
    spell: 3                  # optional: how many tones a lapse lasts on average
    guess: 5%                 # optional: the chance of responding to an unheard tone
    guess in lapse: 20%       # optional: the chance of responding during a lapse
    gives up from tone 16: 5% # optional: the chance of refusing to go on, before each tone
    hears up to 0: 0%         # the chance of hearing each level, while attending
    hears 5 to 10: 50%
    hears 15: 95%
    hears from 20: 100%

| `stop` | The recorded threshold |
|-|-|
| `2 of 3 ascending` | The first level with 2 responses among its latest 3 ascending tones, so two out of two is enough. A tone is *ascending* if it follows a miss. |
| `2 ascending` | The first level with 2 responses to ascending tones, however many it missed. |
| `6 reversals` | The average level of 6 reversals, rounded up to a whole dB. A tone is a *reversal* if its reply differs from the one before. |
| `6 reversals, average last 4` | The same, of only the last 4. |

A step that would leave the levels stops at their edge. Under any rule, `edge` responses in a row at
the quietest level record that level. As many misses in a row at the loudest record a threshold above
it, which is a referral.

A child who's attending responds with the chance `hears + (1 - hears) × guess`. One in a lapse
responds with the chance `guess in lapse`, at any level. Nothing is interpolated: if a listener can be
played a level that has no `hears` line, attending or not, the study is refused. NOTES.md has the
finer points.

## How many of each child

"Average tones" counts every listener equally, unless they have `children`. Then each listener's
expected tones are multiplied by its `children`, and the sum is divided by the total of `children`.
That average decides which procedure is shortest, and a line above the table says that it's in use.
With 320, 60, 12 and 8 of the example's four children, Raised floor takes 4.899 tones.

It's a whole number from 0 to 2147483647, and only the proportions matter. If one listener has it,
they all need it, and they can't total 0.

A listener with `children: 0` is left out of the averages, and of nothing else. It gets its own tables
and counts in the worst rates, and **your limits still hold for it.** To waive them, put a `#` before
each of its lines.

## Restless children

**Tiring.** Tones are numbered from 1. `lapse from tone T` holds from tone T until a line with a higher
T takes over, and plain `lapse` covers the tones before those. There may be several lines, in any
order, and the chance may rise or fall. T is at least 2, and may be past the cap.

**Spells.** Without `spell`, a lapse is drawn afresh for each tone. With it, lapses bunch together, but
are no more or less common. It's at least 1, and is written `3`, `2.5` or `5/2`. If L(n) is tone n's
chance of a lapse:
- Tone 1 is a lapse with chance L(1).
- After a lapse, the next tone is one with chance S = 1 - 1/spell.
- After an attended tone, tone n is a lapse with the chance D for which
  L(n) = L(n-1) × S + (1 - L(n-1)) × D.

If no D from 0% to 100% fits some tone, even past every cap, the study is refused, and the first such
tone is named. A shorter spell lets lapses fall faster, and a longer one lets them stay high.

**Giving up.** Before tone T and each later one, the child refuses to go on with the chance that
`gives up from tone T` gives, whether attending or not. Its lines work like those for tiring, and the
chance is 0 before the first. A test that has found its threshold or reached its cap can't be given
up. One that's given up is inconclusive, and is as long as the tones that were played. It has a row,
`gave up`, if it can happen.

## How large a study can be

A study is too large if any one procedure, with any one listener, has more than N merged histories
still running after some tone. Those that differ only in the child's attention count as one. It then
prints no results, and names the first such pair in the report's order. Lower that procedure's cap, or
raise N with `--max-histories N`. **N is 500,000 by default.** It only decides whether a study
finishes, and never changes an answer.

An ascending rule has to remember every level, so its cost grows steeply with the cap. This is
Standard in the example, with one listener:

| `stop` | `cap` | Histories | Time | Memory |
|-|-|-|-|-|
| `2 of 3 ascending` | 30 | 35,591 | under 1 s | 20 MB |
| `2 of 3 ascending` | 40 | 487,334 | 5 s | 180 MB |
| `3 of 5 ascending` | 30 | 442,295 | 3 s | 160 MB |
| `2 of 3 ascending`, restless | 40 | 487,334 | 7 s | 240 MB |

"Restless" has `lapse from tone 11: 30%`, `spell: 3`, `guess in lapse: 20%` and
`gives up from tone 16: 5%`. With those on all four children, that whole study takes 0.9 GB.

With the default N, the example's levels and listeners, and caps up to 100, the most that one pair
was measured to take is 310 MB. No more than six pairs run at once, on any machine, so that's under
2 GB. For a restless child it's 470 MB, so about 2.8 GB for six. It grows in step with N, and with the
number of digits in the listeners' chances. The report is held until the end too, which adds about
0.2 MB for each listener at a cap of 100. So the promise to stay under 3 GB only holds for up to 1,000
listeners. A study with more isn't refused.

## What's proved, and what's only tested

The proofs cover the calculation, from the study once it has been read to the numbers and choices
that go into the report. **Reading your file and writing the report are only tested,** so no proof
says that a number or a name is printed in the right place, or that a sentence of the report is true.

The proofs go by short definitions: src/history.stet has a procedure's rules in terms of a test's
whole history, src/formulas.stet has a listener's chances, with the equations at the top of
src/spell.stet, and src/unmerged.stet follows every history on its own.

Proved about the chances, for any levels, steps, cap and listeners:
- Merging changes nothing. Each chance and each expected length is exactly what you'd get by following
  every history of replies and attention on its own.
- The chances of the thresholds, of giving up and of reaching the cap total exactly one.
- Only a recorded threshold at or below the pass level is a pass. A test that's given up, or still
  running at the cap, is inconclusive, and never a pass or a referral. Each of the three rates adds
  up just the outcomes that it should.
- On every tone, a listener's chances of giving up, lapsing and responding follow the rules above.
- With spells, a child who's played every tone lapses on each with exactly the chance that was entered.
- A listener's outcomes are listed once each: the thresholds that can happen, from quiet to loud, then
  giving up if that can happen, and then the cap. Each has its exact chance.

Proved about the comparison:
- Every procedure is tried on every listener. The recommended one meets every limit for every
  listener, even one with `children: 0`. No other that does is shorter on average, and a tie goes to
  the first. If any procedure meets the limits, one is recommended.
- A procedure's average length is the exact mean of the listeners' expected lengths, with each counted
  once for each of its `children`, or just once without them. Multiplying every listener's `children`
  by the same number leaves it as it was.
- The ties are just the other procedures that meet the limits and are exactly as short.
- Each broken limit is found, once for each listener that it's broken for, and no others are.
- Each worst rate is the highest among all the listeners, even those with `children: 0`.
- A rate is `untried` just when no listener is of the kind that could have it.

Proved about what's accepted and refused:
- In an accepted study, each procedure's start and pass level are among its levels, and no level has
  two `hears` chances. Either no listener has `children`, or they all do and those don't total 0.
- An accepted spell fits every tone, even past every cap. If a spell doesn't fit, the tone that's
  found is the first that doesn't.
- Once its file has been read without a mistake, a study is refused just when some procedure, with
  some listener, has more than N merged histories running, or can play a level with no `hears` line.
  The pair that's blamed really has that fault, and no earlier pair has either.
- N never changes a chance, and a study that finishes isn't refused under a larger N.
- A refused study prints no results. For any other, exit code 0 or 1 means that the whole report was
  printed.

Only tested:
- That those definitions say what this page does. The program is compared with a separate model
  that lists every history: on small procedures with caps up to 11, on ones of real size with caps
  up to 40 for a child who only hesitates near their threshold, and on two with 15 levels and a cap
  of 20 for a child who guesses and lapses. For children who have spells or give up, the model lists
  attention too, with caps up to 7.
- How many merged histories there are. The proofs about N go by the program's own merging, and that
  count is compared with one from a list of every history, at caps up to 11, or 7 with spells or
  giving up.
- That a study with no `children` gets the report that it used to, and so does one that also has none
  of the settings for restless children. NOTES.md has the two exceptions.
- That a study of 3,000 listeners takes about as long as its parts do, and that a refusal doesn't wait
  for the pairs that come later in the report's order.
- That doubling every listener's `children` leaves the whole report as it was.
- The report's text: asking for the right procedure's and listeners' numbers, putting each number
  and name in its place, rounding, reducing fractions, and adding up the printed rows for the total.
  Also the words which say that a limit wasn't tried, that a rate is over by less than 0.001%, and
  that the average goes by children. Whole reports of generated studies are compared with the
  model's, word for word, and one study's is compared under several values of N.
- Reading the study file and `--max-histories`, refusing their other mistakes, such as a
  forgotten `%`, and a refusal's message and exit code.

Checked as it runs: that each division which should be exact leaves no remainder, that no chance is
over one, and that a pair is only left unfinished if an earlier one is refused. If one of those
failed, the program would stop with no results. The proofs take it on trust that work which is spread
over several cores comes back in order. They don't say that a run finishes, or that it fits in memory.
The memory above was measured by hand, on four cores.
