// An invented child, and the chance that they respond to a tone.
import big { Nat }
import ./fraction { Chance, Fraction, exact_quotient, opposite }
import ./procedure { Level }
import ./schedule { LaterTone, Schedule }
import ./spell { Spell, drifting, is_drifting, is_staying, staying }
import ./weights { Attention, Factors, Weights }

part formulas, proofs/listener

// What a test ought to decide about this child.
pub type Truth = should_pass | should_be_referred

// The levels from `low` to `high`, including both.
pub data Levels { low: Level, high: Level } where low <= high

// The chance that the child, while paying attention, hears a tone at one of these levels.
pub data Band { levels: Levels, chance: Chance }

pub type Children = i32 where it >= 0

pub data Listener {
  name: Text,
  truth: Truth,
  // How many children of this kind are expected.
  children: Children? = none,
  // The chance of responding to a tone that wasn't heard, while paying attention.
  guess: Chance,
  lapse: Schedule<Chance>,
  // Without one, lapses are drawn afresh for each tone.
  spell: Spell? = none,
  // The chance of responding during a lapse, at any level.
  guess_in_lapse: Chance,
  // The chance of refusing to go on, just before a tone.
  gives_up: Schedule<Chance>,
  bands: List<Band>,
}

pub fn Levels.has(self, level: Level) -> Bool { @low <= level <= @high }

pub fn Levels.overlaps(self, other: Levels) -> Bool { @low <= other.high and other.low <= @high }

// How many times they count in an average. In a study with no `children`, each counts once.
pub fn Listener.headcount(self) -> Children { @children else 1 }

// Returns the chance that this tone is part of a spell.
fn Listener.spell_chance(self, tone: Int, before: Attention) -> Fraction {
  claim @is_in_spell_with(tone, before, result.numerator.value(), result.denominator.value())

  length = @spell else return fraction.whole(0)
  if tone == 1 { return @lapse.first }
  match before {
    :in_spell => staying(length)
    :clear => drifting(length, @lapse.on(tone - 1), @lapse.on(tone))
      else panic("a study is refused if a spell doesn't fit")
  }
}

// Returns the chance of a response outside a spell. A child who's attending responds if they hear
// the tone, or else guess.
fn Listener.response_chance(self, tone: Int, hears: Chance) -> Fraction {
  claim (result.numerator.value(), result.denominator.value()) == @responding(tone, hears)

  attending = fraction.either(hears, fraction.whole(1), @guess)
  prove attending.denominator.value() == hears.denominator.value() * @guess.denominator.value()
  prove attending.numerator.value()
    == attending.denominator.value() - (hears.denominator.value() - hears.numerator.value()) * (
      @guess.denominator.value() - @guess.numerator.value()
    )
  if @spell is not none { return attending }
  fraction.either(@lapse.on(tone), @guess_in_lapse, attending)
}

// The chances of a response and of a miss at some levels, as parts of a Phase's `goes_on`.
pub data Split { levels: Levels, response: Factors, miss: Factors }

// Whatever came before, the two replies add up to `whole`.
pub spec fn Split.shares_out(self, whole: Nat) -> Bool {
  @response.after_clear.total() + @miss.after_clear.total() == whole.value()
    and @response.after_spell.total() + @miss.after_spell.total() == whole.value()
}

// A listener's chances during a run of tones in which they don't change. They're over one
// denominator, so that following a history only takes whole numbers.
pub type Phase {
  pub readonly scale: Nat,
  pub readonly gives_up: Nat,
  pub readonly goes_on: Nat,
  pub readonly splits: List<Split>,
}
  claim @gives_up.value() + @goes_on.value() == @scale.value() and @scale.value() > 0
  claim every split in @splits { split.shares_out(@goes_on) }

// Divides `whole` between something that has this chance, and its opposite.
fn shares(chance: Fraction, whole: Nat) -> (Nat, Nat) {
  claim chance.stands_for(result.0.value(), whole.value())
  claim result.0.value() + result.1.value() == whole.value()

  share = exact_quotient(chance.numerator.mul(whole), chance.denominator)
  (share, whole.checked_sub(share) else panic("a chance is at most 1"))
}

// Returns the weights of a response and of a miss.
fn Listener.replies(
  self,
  tone: Int,
  hears: Chance,
  before: Attention,
  goes_on: Nat,
) -> (Weights, Weights) {
  claim @replies_with(tone, hears, before, result.0, result.1)
  claim result.0.total() + result.1.total() == goes_on.value()

  drifts = @spell_chance(tone, before)
  (in_spell, clear) = shares(drifts, goes_on)
  (pressed, silent) = shares(@guess_in_lapse, in_spell)
  responds = @response_chance(tone, hears)
  (responded, missed) = shares(responds, clear)
  proof spell_chance_carries_over(self, tone, before, drifts, in_spell.value(), goes_on.value())
  (Weights { clear: responded, in_spell: pressed }, Weights { clear: missed, in_spell: silent })
}

fn Listener.split(self, tone: Int, band: Band, goes_on: Nat) -> Split {
  claim @splits_as(tone, band, result) and result.shares_out(goes_on)

  after_clear = @replies(tone, band.chance, :clear, goes_on)
  after_spell = @replies(tone, band.chance, :in_spell, goes_on)
  Split {
    levels: band.levels,
    response: Factors { after_clear: after_clear.0, after_spell: after_spell.0 },
    miss: Factors { after_clear: after_clear.1, after_spell: after_spell.1 },
  }
}

// Returns the least number that `replies` can share out in whole numbers, at every level.
fn Listener.common_denominator(self, tone: Int) -> Nat {
  claim result.value() > 0

  var chances = List<Fraction>()
  for before in Attention.all {
    in_spell = @spell_chance(tone, before)
    chances.extend([in_spell, in_spell.mul(@guess_in_lapse)])
    for band in @bands {
      chances.push(opposite(in_spell).mul(@response_chance(tone, band.chance)))
    }
  }

  var common = Nat.from_u64(1)
  for chance in chances {
    denominator = chance.in_lowest_terms().denominator
    common = common.mul(exact_quotient(denominator, common.gcd(denominator)))
  }

  common
}

fn Listener.phase(self, tone: Int) -> Phase {
  claim @is_in_phase(tone, result)

  leaving = @gives_up.on(tone).in_lowest_terms()
  scale = leaving.denominator.mul(@common_denominator(tone))
  (gives_up, goes_on) = shares(leaving, scale)
  Phase { scale, gives_up, goes_on, splits: @bands.map(band => @split(tone, band, goes_on)) }
}

// Returns the tones at which a new Phase begins.
fn Listener.turning_tones(self) -> List<LaterTone> {
  claim every tone: LaterTone { result.has(tone) == @turns_at(tone) }

  lapse_turns = if @spell is none { @lapse.changes.keys() } else { spell.turning_tones(@lapse) }
  lapse_turns + @gives_up.changes.keys()
}

// A listener's chances for every tone.
pub type Responder { pub readonly phases: Schedule<Phase> }

pub fn Responder.new(listener: Listener) -> Responder {
  claim every tone: Int {
    if tone >= 1 { listener.is_in_phase(tone, result.phases.in_force(tone)) }
  }

  var phases = Schedule { first: listener.phase(1) }
  for tone in listener.turning_tones() { phases.changes[tone] = listener.phase(tone) }

  prove every tone: Int {
    if tone >= 1 { listener.is_in_phase(tone, phases.in_force(tone)) }
  } by {
    if tone >= 1 { phases_cover(listener, phases, tone) }
  }

  Responder { phases }
}

// Spells change how lapses bunch, and never how common they are.
pub proof fn spells_keep_lapses_as_entered(listener: Listener, levels: List<Level>) {
  require listener.spell is not none and not levels.is_empty()
  claim if Responder.new(listener) returns responder {
    listener.lapses_as_entered(responder, levels)
  } by {
    lapses_stay_as_entered(listener, Responder.new(listener), levels)
  }
}

// Returns none if the listener has no chance for this level.
pub fn Phase.split_at(self, level: Level) -> read Split? {
  claim (result is none)
    == every split in @splits { level < split.levels.low or level > split.levels.high }
  claim if result is some(split) {
    @splits.has(split) and split.levels.low <= level <= split.levels.high
  }

  @splits.first_where(split => split.levels.has(level))
}
