# Four candidate procedures for a school, tried on four invented children.

[limits]                     # the most that's acceptable for any one listener
wrong referral: 5%
wrong pass: 2%
inconclusive: 5%

[procedure Standard]
levels: 0 to 70
start: 30
down: 10
up: 5
stop: 2 of 3 ascending
cap: 30
pass: 20

[procedure Raised floor]     # doesn't chase thresholds far below the pass level
levels: 15 to 70
start: 30
down: 10
up: 5
search: 15
stop: 2 of 3 ascending
edge: 3
cap: 24
pass: 20

[procedure Four reversals]
levels: 0 to 70
start: 30
down: 10
up: 5
stop: 4 reversals, average last 2
cap: 20
pass: 20

[procedure First response]
levels: 0 to 70
start: 30
down: 10
up: 5
stop: 1 ascending
cap: 12
pass: 20

[listener Attentive]
should: pass
guess: 1%
lapse: 2%
hears up to 0: 5%
hears 5: 50%
hears 10: 95%
hears from 15: 100%

[listener Restless]
should: pass
guess: 5%
lapse: 15%
hears up to 5: 5%
hears 10: 50%
hears 15: 95%
hears from 20: 100%

[listener Eager, mild loss]
should: be referred
guess: 10%
lapse: 5%
hears up to 25: 0%
hears 30: 10%
hears 35: 50%
hears 40: 90%
hears from 45: 100%

[listener Moderate loss]
should: be referred
guess: 2%
lapse: 10%
hears up to 40: 0%
hears 45: 10%
hears 50: 50%
hears 55: 90%
hears from 60: 100%
