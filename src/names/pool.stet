// The seed's names: how they're drawn, and what stands in for one that the user has given away.
import random

// Shuffled names, which come round again when they run out.
pub type Pool { pub names: List<Text>, drawn: Int = 0 }

pub fn Pool.new(names: Str, edit rng: random.Rng) -> Pool {
  var pool = Pool { names: names.words().map(name => "{name}") }
  rng.shuffle(edit pool.names)
  pool
}

pub fn Pool.draw(edit self) -> Text {
  @drawn += 1
  @names[(@drawn - 1) % @names.size]
}

// Draws a name that won't come round again.
pub fn Pool.retire(edit self) -> Text {
  @names.pop() else panic("there are more names than first hens")
}

// How many times every name has been drawn.
pub fn Pool.rounds(self) -> Int { @drawn / @names.size }

// Birds and people alike take the first spare that's free. A given name rules out only one name of
// each kind, so seven spares are enough for six hens and the child.
pub fn stand_in(spares: Str, is_free: fn(Str) -> Bool) -> Text {
  spares.words().first_where(is_free) else panic("there's a spare for each given name")
}
