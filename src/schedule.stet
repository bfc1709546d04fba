// A value that can change as a test goes on. Tones are numbered from 1.

pub type LaterTone = Int where it >= 2

// Each change holds from its tone until a later one takes over.
pub data Schedule<T> { first: T, changes: Map<LaterTone, T> = Map() }

// The definition of `on`, which only proofs use.
pub spec fn Schedule.in_force(self, tone: Int) -> T {
  decreases tone

  if tone < 2 { return @first }
  @changes.get(tone) else @in_force(tone - 1)
}

pub fn Schedule.on(self, tone: Int) -> read T {
  claim identical(result, @in_force(tone))

  latest = @changes.keys().filter(from => from <= tone).max() else return @first
  @changes[latest]
}
