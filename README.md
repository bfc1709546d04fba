# hearing-odds

hearing-odds helps a school audiologist choose a short hearing test that's still reliable. Such a test
lowers a tone after each response and raises it after each miss, until it can record a threshold.

You describe some procedures, and some invented listeners, who may guess, drift off, tire or give up.
The program follows every history of responses, and works out exactly how often each procedure lands
on each threshold. It then recommends the shortest procedure that meets your limits for every
listener.

## A first study

A *study* is a text file with your limits, procedures and listeners. This one is examples/first.txt.
It asks whether a test can stop at the first response on the way up, or needs two at one level. Dreamy
hears well, but doesn't attend to one tone in ten. Eager has a hearing loss, and sometimes guesses.

    [limits]
    wrong referral: 5%
    wrong pass: 5%
    inconclusive: 5%

    [procedure One response]
    levels: 15 to 30
    start: 25
    down: 10
    up: 5
    stop: 1 ascending
    cap: 12
    pass: 20

    [procedure Two responses]
    levels: 15 to 30
    start: 25
    down: 10
    up: 5
    stop: 2 ascending
    cap: 12
    pass: 20

    [listener Dreamy]
    should: pass
    lapse: 10%
    hears from 15: 100%

    [listener Eager]
    should: be referred
    guess: 5%
    hears up to 25: 0%
    hears from 30: 100%

To build the program and run that study, type this in the project's folder:

    stet build -o tmp/hearing-odds
    tmp/hearing-odds --rounded examples/first.txt

The report begins with a table for each *trial*, which is one procedure with one listener. This is
the first of the four. Without `--rounded`, each row also has its exact fraction, which can be long.

    One response, with Dreamy (should pass)
      Threshold       Decision        Chance
      15 dB           pass           72.900%
      20 dB           pass           15.390%
      25 dB           refer           1.539%
      30 dB           refer          10.069%
      above 30 dB     refer           0.102%
      cap reached     inconclusive    0.000%
      total                         100.000%
      wrong referral                 11.710%
      expected tones                   3.010

It ends by comparing the procedures. The shorter one refers Dreamy too often, so the other is
recommended.

    Each rate below is that of the listener who fares worst.
    Procedure      Average tones  Wrong referral  Wrong pass  Inconclusive  Meets limits
    One response           2.577         11.710%      0.262%        0.000%  no
    Two responses          4.583          0.282%      0.080%        0.068%  yes
    (limits)                              5.000%      5.000%        5.000%

    One response is over the wrong referral limit for Dreamy: 11.710%

    Recommended: Two responses, with 4.583 tones on average.

examples/school.txt is a study of a more realistic size, with four procedures and four listeners.

## The study file

A study has one `[limits]` section, and one or more procedures and listeners. Every setting below is
required unless it's marked as optional, and an optional chance is 0 if it's left out. Levels and
steps are whole numbers of dB. A `#` begins a comment, so a name can't have one.

    [limits]                  # the most that's acceptable for any one listener
    wrong referral: 5%        # a child who should pass is referred
    wrong pass: 2%            # a child who should be referred passes
    inconclusive: 5%          # the test runs out of tones, or the child gives up

    [procedure Standard]
    levels: 0 to 70           # the quietest and loudest tones
    start: 30
    down: 10                  # the step after a response
    up: 5                     # the step after a miss
    search: 20                # optional: the step both ways, until the first reversal
    stop: 2 of 3 ascending
    edge: 2                   # optional, and 2 if it's left out
    cap: 30                   # the most tones that may be played
    pass: 20                  # the highest threshold that passes, from among the levels

    [listener Restless]
    should: pass              # or: be referred
    children: 60              # optional: how many of this kind you expect this year
    lapse: 15%                # optional: the chance of not attending to a tone
    lapse from tone 11: 30%   # optional: the same, from this tone on
    spell: 3                  # optional: how many tones a lapse lasts on average
    guess: 5%                 # optional: the chance of responding to an unheard tone
    guess in lapse: 20%       # optional: the chance of responding during a lapse
    gives up from tone 16: 5% # optional: the chance of refusing to go on, before each tone
    hears up to 0: 0%         # the chance of hearing each level, while attending
    hears 5 to 10: 50%
    hears 15: 95%
    hears from 20: 100%

| `stop` | The recorded threshold |
|-|-|
| `2 of 3 ascending` | The first level with 2 responses among its latest 3 ascending tones, so two out of two is enough. A tone is *ascending* if it follows a miss. |
| `2 ascending` | The first level with 2 responses to ascending tones, however many it missed. |
| `6 reversals` | The average level of 6 reversals, rounded up to a whole dB. A tone is a *reversal* if its reply differs from the one before. |
| `6 reversals, average last 4` | The same, of only the last 4. |

A step that would leave the levels stops at their edge. Under any rule, `edge` responses in a row at
the quietest level record that level. As many misses in a row at the loudest record a threshold above
it, which is a referral.

A child who's attending responds with the chance `hears + (1 - hears) × guess`. One in a lapse
responds with the chance `guess in lapse`, at any level. Nothing is interpolated: if a listener can be
played a level that has no `hears` line, attending or not, the study is refused. NOTES.md has the
finer points.

## Writing a chance

Any chance or limit can be a percentage, such as `5%`, or a fraction, such as `1/20`. A plain number,
such as `0.05`, may be a percentage whose `%` was forgotten, so not every setting accepts one.

| Setting | The plain numbers that it accepts |
|-|-|
| A `hears` line | Any from 0 to 1 |
| A listener's other chances | Any from 0 that's below 1 |
| A limit | Only 0 |

**A forgotten `%` can't be caught in a number that's accepted.** `lapse: 0.5` means 50%, and
`hears 20: 1` means 100%.

## How many of each child

"Average tones" counts every listener equally, unless they have `children`. Then each listener's
expected tones are multiplied by its `children`, and the sum is divided by the total of `children`.
That average decides which procedure is shortest, and a line above the table says that it's in use.
In examples/school.txt, giving the listeners 320, 60, 12 and 8 children takes Raised floor's average
from 8.327 tones to 4.899.

`children` is a whole number from 0 to 2147483647, and only the proportions matter. If one listener
has it, they all need it, and they can't total 0.

A listener with `children: 0` is left out of the averages, and of nothing else. It needs its `hears`
lines, can make a study too large, gets its own tables and counts in the worst rates. **Your limits
still hold for it.** To waive them, put a `#` before each of its lines.

## Restless children

**Tiring.** Tones are numbered from 1. `lapse from tone T` holds from tone T until a line with a higher
T takes over, and plain `lapse` covers the tones before those. There may be several lines, in any
order, and the chance may rise or fall. T is at least 2, and may be past the cap.

**Spells.** Without `spell`, a lapse is drawn afresh for each tone. With it, lapses bunch together, but
are no more or less common. It's at least 1, and is written `3`, `2.5` or `5/2`. If L(n) is tone n's
chance of a lapse:
- Tone 1 is a lapse with chance L(1).
- After a lapse, the next tone is one with chance S = 1 - 1/spell.
- After an attended tone, tone n is a lapse with the chance D for which
  L(n) = L(n-1) × S + (1 - L(n-1)) × D.

If no D from 0% to 100% fits some tone, even past every cap, the study is refused, and the first such
tone is named. A shorter spell lets lapses fall faster, and a longer one lets them stay high.

**Giving up.** Before tone T and each later one, the child refuses to go on with the chance that
`gives up from tone T` gives, whether attending or not. Its lines work like those for tiring, and the
chance is 0 before the first. A test that has found its threshold or reached its cap can't be given
up. One that's given up is inconclusive, and is as long as the tones that were played. It has a row,
`gave up`, if it can happen.

## Reading the result

A procedure meets your limits if none of its rates is over its limit for any listener. A rate may
equal its limit. If the shortest of those procedures are exactly tied, the first in the file is
recommended, and the others are named.

Rates are compared exactly, so one can be over its limit though the two are shown alike. Its line then
ends with "over by less than 0.001%".

You can study one kind of child alone. If no listener should be referred, each wrong pass rate is
shown as `untried`, and a last line says that its limit wasn't tried. The same goes for the wrong
referral rate if no listener should pass. The recommendation then goes by the other two limits.

A script can give `-` as the file to send the study on standard input, and can go by the exit code.

| Exit code | What it means |
|-|-|
| 0 | A procedure is recommended. |
| 1 | No procedure meets the limits. |
| 2 | There's a mistake in the input. |
| 3 | The output couldn't be written. |
| 4 | The study is too large. |
| 141 | The output's reader went away, as with `\| head`. |

## How large a study can be

The program merges histories that would go on in the same way. A study is too large if any one trial
has more than N merged histories still running after some tone. Those that differ only in the child's
attention count as one. The program then prints no results, and names the first such trial in the
report's order. Lower that procedure's cap, or raise N with `--max-histories N`. **N is 500,000 by
default.** It only decides whether a study finishes, and never changes an answer.

An ascending rule has to remember every level, so its cost grows steeply with the cap. These figures
are for Standard in examples/school.txt, with one listener:

| `stop` | `cap` | Histories | Time | Memory |
|-|-|-|-|-|
| `2 of 3 ascending` | 30 | 35,591 | under 1 s | 20 MB |
| `2 of 3 ascending` | 40 | 487,334 | 5 s | 180 MB |
| `3 of 5 ascending` | 30 | 442,295 | 3 s | 160 MB |
| `2 of 3 ascending`, restless | 40 | 487,334 | 7 s | 240 MB |

The restless listener there has `lapse from tone 11: 30%`, `spell: 3`, `guess in lapse: 20%` and
`gives up from tone 16: 5%`.

**With the default N, memory stays under 3 GB only for up to 1,000 listeners with short chances.** A
study that goes beyond that isn't refused. With the school's levels and listeners, and caps up to 100,
the most that one trial was measured to take is 310 MB, or 470 MB for a restless child. No more than
six trials run at once, on any machine. The report is held until the end too, which adds about 0.2 MB
for each listener at a cap of 100.

Memory grows in step with N, and with the number of digits in the listeners' chances. Standard at a
cap of 40, with four restless listeners, took 1.3 GB with chances of 3 decimal places, and 3.1 GB
with 15.

## What's proved, and what's only tested

The proofs cover the calculation, from the study once it has been read to the numbers and choices
that go into the report. **Reading your file and writing the report are only tested,** so no proof
says that a number or a name is printed in the right place, or that a sentence of the report is true.

The proofs go by short definitions: src/history.stet has a procedure's rules in terms of a test's
whole history, src/formulas.stet has a listener's chances, with the equations at the top of
src/spell.stet, and src/unmerged.stet follows every history on its own.

This is proved about the chances, for any levels, steps, cap and listeners:
- Merging changes nothing. Each chance and each expected length is exactly what you'd get by following
  every history of replies and attention on its own.
- The chances of the thresholds, of giving up and of reaching the cap total exactly one.
- Only a recorded threshold at or below the pass level is a pass. A test that's given up, or still
  running at the cap, is inconclusive, and never a pass or a referral. Each of the three rates adds
  up just the outcomes that it should.
- On every tone, a listener's chances of giving up, lapsing and responding follow the rules above.
- With spells, a child who's played every tone lapses on each with exactly the chance that was entered.
- A listener's outcomes are listed once each: the thresholds that can happen, from quiet to loud, then
  giving up if that can happen, and then the cap. Each has its exact chance.

This is proved about the comparison:
- Every procedure is tried on every listener. The recommended one meets every limit for every
  listener, even one with `children: 0`. No other that does is shorter on average, and a tie goes to
  the first. If any procedure meets the limits, one is recommended.
- A procedure's average length is the exact mean of the listeners' expected lengths, with each counted
  once for each of its `children`, or just once without them. Multiplying every listener's `children`
  by the same number leaves it as it was.
- The ties are just the other procedures that meet the limits and are exactly as short.
- Each broken limit is found, once for each listener that it's broken for, and no others are.
- Each worst rate is the highest among all the listeners, even those with `children: 0`.
- A rate is `untried` just when no listener is of the kind that could have it.

This is proved about what's accepted and refused:
- In an accepted study, each procedure's start and pass level are among its levels, and no level has
  two `hears` chances. Either no listener has `children`, or they all do and those don't total 0.
- An accepted spell fits every tone, even past every cap. If a spell doesn't fit, the tone that's
  found is the first that doesn't.
- Once its file has been read without a mistake, a study is refused just when some trial has more than
  N merged histories running, or can play a level with no `hears` line. The trial that's blamed really
  has that fault, and no earlier one has either.
- N never changes a chance, and a study that finishes isn't refused under a larger N.
- A refused study prints no results. For any other, exit code 0 or 1 means that the whole report was
  printed.

The rest is only tested:
- Those definitions say what this page does. The program is compared with a separate model
  that lists every history: on small procedures with caps up to 11, on ones of real size with caps
  up to 40 for a child who only hesitates near their threshold, and on two with 15 levels and a cap
  of 20 for a child who guesses and lapses. For children who have spells or give up, the model lists
  attention too, with caps up to 7.
- The merged histories are counted correctly. The proofs about N go by the program's own merging, and
  that count is compared with one from a list of every history, at caps up to 11, or 7 with spells or
  giving up.
- Your file and `--max-histories` are read as this page says. Their other mistakes, such as a
  forgotten `%`, are refused, and each refusal has the right message and exit code.
- The report has each number and name in its place, rounds and reduces fractions correctly, and adds
  up the printed rows for the total. It says that a limit wasn't tried, that a rate is over by less
  than 0.001%, or that the average goes by children, just when that's so. Whole reports of generated
  studies are compared with the model's, word for word, and one study's is compared under several
  values of N.
- Doubling every listener's `children` leaves the whole report as it was.
- A study of 3,000 listeners takes about as long as its parts do, and a refusal doesn't wait for the
  trials that come later in the report's order.

As it runs, the program checks that each division which should be exact leaves no remainder, that no
chance is over one, and that a trial is only left unfinished if an earlier one is refused. If one of
those checks failed, it would stop with no results. The proofs take it on trust that work which is
spread over several cores comes back in order. They don't say that a run finishes, or that it fits in
memory. The memory above was measured by hand, on four cores.
