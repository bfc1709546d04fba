// An invented child, and the chance that they respond to a tone.
import big { Nat }
import ./fraction { Chance, Fraction, exact_quotient, opposite }
import ./procedure { Level }

// What a test ought to decide about this child.
pub type Truth = should_pass | should_be_referred

// The levels from `low` to `high`, including both.
pub data Levels { low: Level, high: Level } where low <= high

// The chance that the child, while paying attention, hears a tone at one of these levels.
pub data Band { levels: Levels, chance: Chance }

pub data Listener { name: Text, truth: Truth, guess: Chance, lapse: Chance, bands: List<Band> }

pub fn Levels.has(self, level: Level) -> Bool { @low <= level <= @high }

pub fn Levels.overlaps(self, other: Levels) -> Bool { @low <= other.high and other.low <= @high }

// A child in a lapse never responds. Otherwise they respond if they hear the tone, or else guess.
fn Listener.response_chance(self, hears: Chance) -> Fraction {
  opposite(@lapse).mul(hears.add(opposite(hears).mul(@guess)))
}

// The chances of a response and of a miss at some levels, as parts of a Responder's `scale`.
pub data Split { levels: Levels, response: Nat, miss: Nat }

// A listener's chances over one denominator, so that following a history only takes whole numbers.
pub type Responder { pub readonly scale: Nat, pub readonly splits: List<Split> }
  claim @scale.value() > 0
  claim every split in @splits {
    split.response.value() + split.miss.value() == @scale.value()
  }

pub fn Responder.new(listener: Listener) -> Responder {
  chances = listener.bands.map(band => listener.response_chance(band.chance).in_lowest_terms())
  var scale = Nat.from_u64(1)
  for chance in chances {
    scale = scale.mul(exact_quotient(chance.denominator, scale.gcd(chance.denominator)))
  }

  var splits = List<Split>()
  for at, chance in chances {
    response = exact_quotient(chance.numerator.mul(scale), chance.denominator)
    miss = scale.checked_sub(response) else panic("a response chance is at most 1")
    splits.push(Split { levels: listener.bands[at].levels, response, miss })
  }

  Responder { scale, splits }
}

// Returns none if the listener has no chance for this level.
pub fn Responder.split_at(self, level: Level) -> read Split? {
  @splits.first_where(split => split.levels.has(level))
}
