// Chooses among ways of saying a thing, so that no joke is told twice in one chronicle, and no
// storm is described twice.
import random
import /src/register { EggId, Storm }

// Each topic always comes with the same number of wordings.
pub type Voice {
  rng: random.Rng,
  unused: Map<Text, List<Int>> = Map(),
  described: Set<EggId> = Set(),
}

pub fn Voice.new(seed: Int) -> Voice { Voice { rng: random.stream(seed, 2) } }

// For a joke. Once every wording has been used, it returns `otherwise`.
pub fn Voice.remark(edit self, topic: Str, wordings: [Text], otherwise: Str = "") -> Text {
  if @next_unused(topic, wordings.size) is some(at) { wordings[at] } else { otherwise }
}

// For what has to be said. It repeats a wording only when it has used them all.
pub fn Voice.phrase(edit self, topic: Str, wordings: [Text]) -> Text {
  wordings[@pick(topic, wordings.size)]
}

// Which of `count` wordings `phrase` would use, for one that's to be written out later.
pub fn Voice.pick(edit self, topic: Str, count: Int) -> Int {
  if @unused.get(topic) is some([]) { _ = @unused.swap_remove(topic) }
  @next_unused(topic, count) else panic("every topic has a wording")
}

fn Voice.next_unused(edit self, topic: Str, count: Int) -> Int? {
  if not @unused.has(topic) {
    @unused[topic] = @rng.sample(List.filled_by(count, at => at), count)
  }

  @unused[topic].pop()
}

// A passage has said what became of this storm, so later ones mustn't make up something else.
pub fn Voice.note_described(edit self, storm: Storm) { @described.add(storm.egg) }

pub fn Voice.has_described(self, storm: Storm) -> Bool { @described.has(storm.egg) }

test "remarks run out, and phrases come round again" (seed: Int) {
  var voice = Voice.new(seed)
  expect List.filled_by(3, _ => voice.remark("r", ["a", "b"])).sorted() == ["", "a", "b"]
  expect List.filled_by(4, _ => voice.phrase("p", ["a", "b"])).sorted() == ["a", "a", "b", "b"]
}
