// An invented child, and the chance that they respond to a tone.
import big { Nat }
import ./fraction { Chance, Fraction, exact_quotient, opposite }
import ./procedure { Level }
import ./schedule { Schedule }

// What a test ought to decide about this child.
pub type Truth = should_pass | should_be_referred

// The levels from `low` to `high`, including both.
pub data Levels { low: Level, high: Level } where low <= high

// The chance that the child, while paying attention, hears a tone at one of these levels.
pub data Band { levels: Levels, chance: Chance }

pub data Listener {
  name: Text,
  truth: Truth,
  // The chance of responding to a tone that wasn't heard, while paying attention.
  guess: Chance,
  lapse: Schedule<Chance>,
  // The chance of responding during a lapse, at any level.
  guess_in_lapse: Chance,
  // The chance of refusing to go on, just before a tone.
  gives_up: Schedule<Chance>,
  bands: List<Band>,
}

pub fn Levels.has(self, level: Level) -> Bool { @low <= level <= @high }

pub fn Levels.overlaps(self, other: Levels) -> Bool { @low <= other.high and other.low <= @high }

// A child who's attending responds if they hear the tone, or else guess.
fn Listener.response_chance(self, tone: Int, hears: Chance) -> Fraction {
  claim @responds_with(tone, hears, result.numerator.value(), result.denominator.value())

  lapse = @lapse.on(tone)
  attending = opposite(lapse).mul(hears.add(opposite(hears).mul(@guess)))
  attending.add(lapse.mul(@guess_in_lapse))
}

// The chances of a response and of a miss at some levels, as parts of a Phase's `goes_on`.
pub data Split { levels: Levels, response: Nat, miss: Nat }

// A listener's chances during a run of tones in which they don't change. They're over one
// denominator, so that following a history only takes whole numbers.
pub type Phase {
  pub readonly scale: Nat,
  pub readonly gives_up: Nat,
  pub readonly goes_on: Nat,
  pub readonly splits: List<Split>,
}
  claim @gives_up.value() + @goes_on.value() == @scale.value() and @scale.value() > 0
  claim every split in @splits {
    split.response.value() + split.miss.value() == @goes_on.value()
  }

// The denominator of a response chance.
spec fn Listener.ways(self, tone: Int, hears: Fraction) -> Int {
  @lapse.in_force(tone).denominator.value() * hears.denominator.value() * @guess.denominator.value()
    * @guess_in_lapse.denominator.value()
}

// Its numerator, from the other side: the ways to pay attention, less those in which the child then
// neither hears nor guesses, and the ways to lapse and press anyway.
spec fn Listener.responding(self, tone: Int, hears: Fraction) -> Int {
  lapse = @lapse.in_force(tone)
  attends = lapse.denominator.value() - lapse.numerator.value()
  not_heard = hears.denominator.value() - hears.numerator.value()
  not_guessed = @guess.denominator.value() - @guess.numerator.value()
  both = hears.denominator.value() * @guess.denominator.value()
  attends * (both - not_heard * not_guessed) * @guess_in_lapse.denominator.value()
    + lapse.numerator.value() * both * @guess_in_lapse.numerator.value()
}

spec fn Listener.responds_with(self, tone: Int, hears: Fraction, weight: Int, scale: Int) -> Bool {
  weight * @ways(tone, hears) == @responding(tone, hears) * scale
}

proof fn cancel(a: Int, b: Int, factor: Int) {
  require factor > 0 and a * factor == b * factor
  claim a == b
}

fn Listener.split(self, tone: Int, band: Band, goes_on: Nat) -> Split {
  claim result.levels == band.levels
  claim @responds_with(tone, band.chance, result.response.value(), goes_on.value())
  claim result.response.value() + result.miss.value() == goes_on.value()

  chance = @response_chance(tone, band.chance)
  response = exact_quotient(chance.numerator.mul(goes_on), chance.denominator)
  miss = goes_on.checked_sub(response) else panic("a response chance is at most 1")
  proof cancel(
    response.value() * @ways(tone, band.chance),
    @responding(tone, band.chance) * goes_on.value(),
    chance.denominator.value(),
  )
  Split { levels: band.levels, response, miss }
}

// The phase has this listener's chances for this tone.
spec fn Listener.is_in_phase(self, tone: Int, phase: Phase) -> Bool {
  @gives_up.in_force(tone).stands_for(phase.gives_up.value(), phase.scale.value())
    and phase.splits.size == @bands.size
    and every at, split in phase.splits {
      split.levels == @bands[at].levels
        and @responds_with(tone, @bands[at].chance, split.response.value(), phase.goes_on.value())
    }
}

fn Listener.phase(self, tone: Int) -> Phase {
  claim @is_in_phase(tone, result)

  var common = Nat.from_u64(1)
  for band in @bands {
    denominator = @response_chance(tone, band.chance).in_lowest_terms().denominator
    common = common.mul(exact_quotient(denominator, common.gcd(denominator)))
  }

  leaving = @gives_up.on(tone).in_lowest_terms()
  goes_on = opposite(leaving).numerator.mul(common)
  Phase {
    scale: leaving.denominator.mul(common),
    gives_up: leaving.numerator.mul(common),
    goes_on,
    splits: @bands.map(band => @split(tone, band, goes_on)),
  }
}

// A listener's chances for every tone.
pub type Responder { pub readonly phases: Schedule<Phase> }

pub fn Responder.new(listener: Listener) -> Responder {
  claim every tone: Int {
    if tone >= 1 { listener.is_in_phase(tone, result.phases.in_force(tone)) }
  }

  var phases = Schedule { first: listener.phase(1) }
  for tone in listener.lapse.changes.keys() + listener.gives_up.changes.keys() {
    phases.changes[tone] = listener.phase(tone)
  }

  Responder { phases }
}

// Returns none if the listener has no chance for this level.
pub fn Phase.split_at(self, level: Level) -> read Split? {
  claim (result is none)
    == every split in @splits { level < split.levels.low or level > split.levels.high }
  claim if result is some(split) {
    @splits.has(split) and split.levels.low <= level <= split.levels.high
  }

  @splits.first_where(split => split.levels.has(level))
}
