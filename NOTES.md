# Notes

## Open questions about the spec
1. **Does a threshold that's found on the last allowed tone count?** Here it does. A test has
   "reached the cap" when it has played that many tones and would need another. On the other
   reading, the reply to the last tone would always be thrown away.
2. **Is an inconclusive test a referral?** Here it's neither a pass nor a referral, and has a limit
   of its own. That limit is required, or a procedure that never finishes could be recommended.
3. **What are the "wrong referral rates"?** Here there are two: referring a child who should pass,
   and passing a child who should be referred. The audiologist says which each listener is.
4. **What is "shortest on average" with several listeners?** Here it's the mean of their expected
   numbers of tones, with each listener counting equally.
5. **Does a loss of attention last?** Here it's drawn afresh for each tone, so a child doesn't tire
   as the test goes on, and one lapse doesn't make another likelier.
6. **What's recorded for a child who doesn't respond at the loudest level?** Here it's a threshold,
   "above" that level, and always a referral.

## Rules that must always hold
1. Every chance and every expected length is exact: it's what I'd get by following each response
   history on its own.
2. The chances of the thresholds and of an inconclusive test total exactly one.
3. A test that runs out of tones is inconclusive, and is never counted as a pass.
4. A procedure that breaks any of my limits, for any one listener, is never recommended.
5. If any procedures meet my limits, I'm recommended the shortest of them on average.
6. A mistake or a gap in what I entered is refused, and never filled in by a guess.
