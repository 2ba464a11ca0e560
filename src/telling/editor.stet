// Keeps the chronicle short enough to read aloud.
import /src/page
import ./passage { Passage }

const longest_date = 4  // As in "In the year 1".

// Keeps every essential passage, and as many of the others as fit in `room` words, in their order.
// Of two that matter equally, the one in the more crowded stretch of years is left out first.
pub fn abridge(passages: [Passage], room: Int) -> List<Passage> {
  claim every one in passages {
    if one.importance == :essential { result.has(one) }
  }

  claim every one in result { passages.has(one) }

  by_merit = passages.sorted_by(one => {
    (Int(one.importance), passages.count(other => (other.year - one.year).abs() <= 15))
  })

  var kept = List<Passage>(), used = 0
  for at, one in by_merit {
    invariant every done in by_merit[..at] { done.importance != :essential or kept.has(done) }

    length = longest_date + one.text.words().count() + page.word_count(one.after)
    if one.importance == :essential or used + length <= room {
      kept.push(one)
      used += length
    }
  }

  passages.filter(one => kept.has(one))
}

test "the least important go first, and the essential never do" {
  minor = Passage { year: 1, subject: :breed, importance: :minor, text: "it drizzled.", eggs: [] }
  essential = Passage { ..minor, year: 2, importance: :essential, text: "it snowed." }
  great = Passage { ..minor, year: 3, importance: :great, text: "it thundered." }
  all = [minor, essential, great]

  expect abridge(all, 18) == [minor, essential, great]
  expect abridge(all, 17) == [essential, great]
  expect abridge(all, 0) == [essential]
}
