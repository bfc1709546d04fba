# Reviews

## 2027-01-08, of dae0de0

Two bugs. No wrong chance, average or recommendation was found, and no panic.

### What was tried
- About 59,000 generated studies, against a model written afresh from README.md and NOTES.md. They
  had every stopping rule and setting, caps up to 9, ties, and `children` from 0 to the maximum. The
  28,000 that were valid gave the model's report, word for word, and the rest were refused.
- Odd numbers and names, a byte-order mark, CR LF, UTF-16, a study given twice, a study cut short at
  every byte, a report as input, a link, a folder, pipes, and a full or closed output.
- The largest levels, steps, counts and caps, 11 stopping rules at a cap of 100, and up to 4,000
  listeners. The memory stayed within README.md's figures for the example's listeners.

### Bug 1: the report says that a limit wasn't tried, and that there's no such child, when both are false
**Input.** examples/school.txt with `wrong pass: 5%`, and `children` of 320, 60, 0 and 0:

    awk 'BEGIN { split("320 60 0 0", n) } 1; /^should:/ { print "children: " n[++i] }' \
      examples/school.txt | sed 's/^wrong pass: 2%/wrong pass: 5%/' | tmp/main --rounded -

**What it did.** It prints eight tables for two listeners who "should be referred", and ends:

    Four reversals          8.067          0.916%     untried       <0.001%  yes
    ...
    The wrong pass limit wasn't tried: no listener should be referred.

**The right answer** doesn't say that. Two listeners should be referred, and the limit was tried on
both: with `wrong pass: 2%`, the same study says "Four reversals is over the wrong pass limit for
Eager, mild loss: 3.707%". README.md gives that last line for a study in which no listener should be
referred, and says of `children: 0` that "your limits still hold for it". She's told that the
recommended procedure is unchecked against missing a loss, when it was checked and met the limit.

The same happens to the wrong referral limit, with `children` of 0, 0, 12 and 8 and
`wrong referral: 30%`. NOTES.md allows the `untried` cells, but not the sentence. The test "a rate that
only a listener who's left out could have is untried" and the model in src/report.tests both expect it.

### Bug 2: the time grows with the square of the number of listeners
**Input.** 24 short procedures and 1,000 listeners, whose `hears` chances have 15 places, as if
pasted from a spreadsheet. Save this as gen.py, and run `python3 gen.py 0 1000 | tmp/main --rounded -`.

    import math, sys
    print("[limits]\nwrong referral: 100%\nwrong pass: 100%\ninconclusive: 100%")
    for start, n in [(s, n) for s in range(20, 50, 5) for n in (2, 3, 4, 5)]:
        print(f"[procedure {n} from {start}]\nlevels: 0 to 70\nstart: {start}\ndown: 10\nup: 5")
        print(f"stop: {n} reversals, average last 2\ncap: 40\npass: 20")
    for i in range(int(sys.argv[1]), int(sys.argv[2])):
        print(f"[listener L{i}]\nshould: {'pass' if i < 400 else 'be referred'}\nguess: 2%\nlapse: 5%")
        for db in range(0, 75, 5):
            print(f"hears {db}: {1 / (1 + math.exp((i / 20 - db) / 3)):.15f}")

**What it did.** On four cores, 250 listeners took 8 s, 500 took 30 s, and 1,000 took 107 s, mostly on
one core. Another study, of 12 procedures with 4 or 6 reversals and 1,000 such listeners, was stopped
after 400 s with nothing printed.

**The right answer** takes seconds. The same 1,000 listeners, as 20 studies of 50 run one after
another, take 17 s in all, and give every one of the same tables. README.md allows for 1,000
listeners, and names no such cost. With short chances like the example's, it takes thousands of
listeners to show.

### For the owner to decide
These are as README.md or NOTES.md describes them, but could hurt.
1. **One candidate changes the rates shown for the others.** Give the example `children` of 320, 60, 0
   and 8. Raised floor's wrong pass rate is 0.420%. Delete Four reversals, which isn't recommended,
   and it's 0.001%, still under "the listener who fares worst". This comes of the open question in
   NOTES.md: the ticket leaves a `children: 0` listener out, but the program still lets it rule a
   procedure out, and then counts it in every row.
2. **A forgotten `%` in a listener can still hide a broken limit.** Give the example
   `wrong pass: 0.2%`. With `lapse: 1%` for Eager, mild loss, no procedure meets the limits. With
   `lapse: 1`, that child never responds, and Raised floor is recommended with no warning, though it
   passes the intended child 0.491% of the time.
3. **The default N doesn't keep memory under 3 GB if chances have many digits.** Standard at a cap of
   40, with four restless listeners whose `hears`, `guess` and `lapse` have 15 places, took 3.2 GB,
   against README.md's 0.9 GB for the example's. Nothing warns or refuses.
4. **A rate can be over a limit that it seems to equal.** With `wrong pass: 0.420%`, copied from the
   example's report, Raised floor "is over the wrong pass limit for Eager, mild loss: 0.420%".
