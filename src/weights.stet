// Chances as whole numbers, kept apart by whether the child is in a spell of lapses.
import big { Nat }

// All that a tone leaves behind in the child. A listener with no `spell` is never in one, since
// their lapses are drawn afresh.
pub type Attention = clear | in_spell

pub data Weights { clear: Nat, in_spell: Nat }

// What one reply does to a weight, for each Attention that the tone before may have left.
pub data Factors { after_clear: Weights, after_spell: Weights }

pub spec fn Factors.after(self, before: Attention) -> Weights {
  match before {
    :clear => @after_clear
    :in_spell => @after_spell
  }
}

pub spec fn Weights.total(self) -> Int { @clear.value() + @in_spell.value() }

pub fn Weights.zero() -> Weights { Weights { clear: Nat.zero(), in_spell: Nat.zero() } }

pub fn Weights.is_zero(self) -> Bool { @clear.is_zero() and @in_spell.is_zero() }

// Most merged histories stand for just one, and most listeners have no spells. Adding a zero would
// still allocate, so the functions here skip that.
pub fn Weights.add(edit self, take other: Weights) {
  claim @clear.value() == (old @clear).value() + (old other).clear.value()
  claim @in_spell.value() == (old @in_spell).value() + (old other).in_spell.value()

  if @is_zero() {
    self = other
    return
  }

  @clear = @clear.add(other.clear)
  if not other.in_spell.is_zero() { @in_spell = @in_spell.add(other.in_spell) }
}

pub fn Weights.sum(take self) -> Nat {
  claim result.value() == (old self).total()

  if @in_spell.is_zero() { take @clear } else { @clear.add(@in_spell) }
}

fn Weights.scaled(self, factor: Nat) -> Weights {
  in_spell = if @in_spell.is_zero() { Nat.zero() } else { @in_spell.mul(factor) }
  Weights { clear: @clear.mul(factor), in_spell }
}

// `after` is what these factors make of `before`.
pub spec fn Factors.lead(self, before: Weights, after: Weights) -> Bool {
  after.clear.value()
      == before.clear.value() * @after_clear.clear.value()
        + before.in_spell.value() * @after_spell.clear.value()
    and after.in_spell.value()
      == before.clear.value() * @after_clear.in_spell.value()
        + before.in_spell.value() * @after_spell.in_spell.value()
}

// Returns the weights of a history after one more reply.
pub fn Weights.times(self, factors: Factors) -> Weights {
  claim factors.lead(self, result)

  var after = factors.after_clear.scaled(@clear)
  if not @in_spell.is_zero() { after.add(factors.after_spell.scaled(@in_spell)) }
  after
}
