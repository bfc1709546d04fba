# Reviews

## 2027-01-08, of dae0de0

Two bugs. No wrong chance, average or recommendation was found, and no panic.

### What was tried
- About 59,000 generated studies, against a model written afresh from README.md and NOTES.md. They
  had every stopping rule and setting, caps up to 9, ties, and `children` from 0 to the maximum. The
  28,000 that were valid gave the model's report, word for word, and the rest were refused.
- Odd numbers and names, a byte-order mark, CR LF, UTF-16, a study given twice, a study cut short at
  every byte, a report as input, a link, a folder, pipes, and a full or closed output.
- The largest levels, steps, counts and caps, 11 stopping rules at a cap of 100, and up to 4,000
  listeners. The memory stayed within README.md's figures for the example's listeners.

### Bug 1: the report says that a limit wasn't tried, and that there's no such child, when both are false
**Input.** examples/school.txt with `wrong pass: 5%`, and `children` of 320, 60, 0 and 0:

    awk 'BEGIN { split("320 60 0 0", n) } 1; /^should:/ { print "children: " n[++i] }' \
      examples/school.txt | sed 's/^wrong pass: 2%/wrong pass: 5%/' | tmp/main --rounded -

**What it did.** It prints eight tables for two listeners who "should be referred", and ends:

    Four reversals          8.067          0.916%     untried       <0.001%  yes
    ...
    The wrong pass limit wasn't tried: no listener should be referred.

**The right answer** doesn't say that. Two listeners should be referred, and the limit was tried on
both: with `wrong pass: 2%`, the same study says "Four reversals is over the wrong pass limit for
Eager, mild loss: 3.707%". README.md gives that last line for a study in which no listener should be
referred, and says of `children: 0` that "your limits still hold for it". She's told that the
recommended procedure is unchecked against missing a loss, when it was checked and met the limit.

The same happens to the wrong referral limit, with `children` of 0, 0, 12 and 8 and
`wrong referral: 30%`. NOTES.md allows the `untried` cells, but not the sentence. The test "a rate that
only a listener who's left out could have is untried" and the model in src/report.tests both expect it.

### Bug 2: the time grows with the square of the number of listeners
**Input.** 24 short procedures and 1,000 listeners, whose `hears` chances have 15 places, as if
pasted from a spreadsheet. Save this as gen.py, and run `python3 gen.py 0 1000 | tmp/main --rounded -`.

    import math, sys
    print("[limits]\nwrong referral: 100%\nwrong pass: 100%\ninconclusive: 100%")
    for start, n in [(s, n) for s in range(20, 50, 5) for n in (2, 3, 4, 5)]:
        print(f"[procedure {n} from {start}]\nlevels: 0 to 70\nstart: {start}\ndown: 10\nup: 5")
        print(f"stop: {n} reversals, average last 2\ncap: 40\npass: 20")
    for i in range(int(sys.argv[1]), int(sys.argv[2])):
        print(f"[listener L{i}]\nshould: {'pass' if i < 400 else 'be referred'}\nguess: 2%\nlapse: 5%")
        for db in range(0, 75, 5):
            print(f"hears {db}: {1 / (1 + math.exp((i / 20 - db) / 3)):.15f}")

**What it did.** On four cores, 250 listeners took 8 s, 500 took 30 s, and 1,000 took 107 s, mostly on
one core. Another study, of 12 procedures with 4 or 6 reversals and 1,000 such listeners, was stopped
after 400 s with nothing printed.

**The right answer** takes seconds. The same 1,000 listeners, as 20 studies of 50 run one after
another, take 17 s in all, and give every one of the same tables. README.md allows for 1,000
listeners, and names no such cost. With short chances like the example's, it takes thousands of
listeners to show.

### For the owner to decide
These are as README.md or NOTES.md describes them, but could hurt.
1. **One candidate changes the rates shown for the others.** Give the example `children` of 320, 60, 0
   and 8. Raised floor's wrong pass rate is 0.420%. Delete Four reversals, which isn't recommended,
   and it's 0.001%, still under "the listener who fares worst". This comes of the open question in
   NOTES.md: the ticket leaves a `children: 0` listener out, but the program still lets it rule a
   procedure out, and then counts it in every row.
2. **A forgotten `%` in a listener can still hide a broken limit.** Give the example
   `wrong pass: 0.2%`. With `lapse: 1%` for Eager, mild loss, no procedure meets the limits. With
   `lapse: 1`, that child never responds, and Raised floor is recommended with no warning, though it
   passes the intended child 0.491% of the time.
3. **The default N doesn't keep memory under 3 GB if chances have many digits.** Standard at a cap of
   40, with four restless listeners whose `hears`, `guess` and `lapse` have 15 places, took 3.2 GB,
   against README.md's 0.9 GB for the example's. Nothing warns or refuses.
4. **A rate can be over a limit that it seems to equal.** With `wrong pass: 0.420%`, copied from the
   example's report, Raised floor "is over the wrong pass limit for Eager, mild loss: 0.420%".

## 2027-01-08, second review, of 2692ff7

One new bug, a slow refusal. No wrong chance, average or recommendation was found, and no panic. The
code hasn't changed since the review above, so bugs 1 and 2 are still open.

### What was tried
This review looked where the one above didn't: at real sizes, the options, and older versions.
- About 4,500 generated studies with caps of 10 to 60, up to 90 dB of levels, uneven steps, and every
  setting, against a new model with its own merging. The 3,250 that were valid gave the model's exact
  fractions and recommendation, and the rest were refused. Another 845 were too large for the model.
- About 5,500 more, on one core and on four, with the same output each time. Without the newer
  settings, they gave the same output as builds of 8664dd3 and b0bbd77 (rule 12). Multiplying
  `children` changed nothing. In the 790 that were too large or lacked a `hears` line, the pair that
  was named was the first that fails alone.
- The given cases, odd forms of the options and of file names, closed input and output, and names that
  look like headings or like the report's own rows.
- Time with exact fractions, 2,000 procedures, 1 dB `hears` lines, a new lapse chance on every tone, and
  1,000 restless listeners at a cap of 100 with reversal rules. None took over 16 s.
- Memory for 50 heavy pairs at a cap of 100. The most was 308 MB, or 475 MB for a restless child,
  which is about what README.md says. Six at once couldn't be tried on four cores.

### Bug 3: a missing `hears` line in the first listener can take minutes to be reported
**Input.** Standard with `2 ascending` and a cap of 100, and 24 listeners. The first has no chance for
30 dB, which is the first tone.

    { sed -n '1,16p' examples/school.txt | sed 's/2 of 3 ascending/2 ascending/; s/cap: 30/cap: 100/'
      printf '[listener Forgot]\nshould: pass\nhears up to 25: 50%%\n'
      for n in $(seq 23); do
        printf '[listener L%s]\nshould: pass\nguess: 5%%\nlapse: 15%%\nspell: 3\n' $n
        printf 'lapse from tone 11: 30%%\nhears up to 10: %s%%\nhears from 15: 95%%\n' $n
      done; } | tmp/main --rounded -

**What it did.** It kept four cores busy for 143 s with nothing printed, and then refused the study,
rightly: `[procedure Standard] can play 30 dB, but [listener Forgot] has no "hears" line for that level`.
With 24 restless copies of the example's listeners and one line missing from the first, it took 201 s
and 1.7 GB, or 31 s with Standard's own rule at a cap of 40.

**The right answer** is the same message, at once. NOTES.md refuses a study for the first pair with a
fault, so no later listener can change it. Without the other 23, it comes in 0.01 s. Only one mistake
is reported on each run, so she can wait again for each line that she forgot. The answer isn't wrong,
so this is the least of the three bugs.
