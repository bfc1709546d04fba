[limits]
wrong referral: 5%
wrong pass: 5%
inconclusive: 5%

[procedure One response]
levels: 15 to 30
start: 25
down: 10
up: 5
stop: 1 ascending
cap: 12
pass: 20

[procedure Two responses]
levels: 15 to 30
start: 25
down: 10
up: 5
stop: 2 ascending
cap: 12
pass: 20

[listener Dreamy]
should: pass
lapse: 10%
hears from 15: 100%

[listener Eager]
should: be referred
guess: 5%
hears up to 25: 0%
hears from 30: 100%
