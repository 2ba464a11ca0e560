// The chronicle as a whole: its length and its wording. What it says is checked in audit/.
import ./audit/reader { flattened, wordy_hens }

test "the chronicle is short enough to read aloud, and fits the page" (seed: Int) {
  text = write(Story.new(seed))
  expect 800 <= flattened(text).words().count() <= 2000
  expect text.lines().all(line => line.size <= 72)
}

type NameLength = Int where 1 <= it <= 8  // In words.

test "names of any length are refused, or leave the chronicle short enough" (
  seed: Int,
  length: NameLength,
) {
  hens = wordy_hens(length)
  if length > 6 {
    expect Story.new(seed, hens) fails :flawed(:hen, :too_long)
  } else {
    expect flattened(write(Story.new(seed, hens))).words().count() <= 2000
    expect flattened(write(Story.new(seed, hens, "G ".repeat(length)))).words().count() <= 2000
  }
}

// Of the valleys that were searched, these had the most that can't be left out.
test "the longest names fit in the most crowded valleys" {
  hens = wordy_hens()
  seed = each(12270, 2012150, 16776)
  expect flattened(write(Story.new(seed, hens))).words().count() <= 2000
  expect flattened(write(Story.new(seed, hens, "G ".repeat(6)))).words().count() <= 2000
}

// No known valley has 2,000 words that can't be cut, so a smaller budget stands in for one.
test "the reigns, the notices and the snow are told whole, even past the budget" {
  (seed, budget) = (each(1, 12270), each(0, 700))
  squeezed = write_within(Story.new(seed), budget)
  expect flattened(squeezed).words().count() > budget

  marks: List<Text> = [
    "Keeper from", "Keeper in", "Spoon", "TO USE:", "one snow egg left", "it snowed",
  ]
  uncut = write(Story.new(seed))
    .split_text("\n\n")
    .map(block => flattened(block))
    .filter(block => marks.any(mark => block.contains(mark)))
  expect uncut.any(block => block.contains("it snowed"))

  // The first three words may be a date that counts from an entry that has been cut.
  for block in uncut {
    expect flattened(squeezed).contains(block.words().list()[3..].join(" "))
  }
}

// At 842 or 843 words, this valley has room for the snow's second loss, but not for the sentence
// too.
test "the sentence that dates the snow's turn doesn't overrun the budget" {
  budget = each(840..=845)
  text = flattened(write_within(Story.new(1079), budget))
  expect text.words().count() <= budget
  expect text.contains("Snow came back into the flock") == text.contains("last snow egg was spent")
}

test "the jokes that are most in demand are told only once" (seed: Int) {
  text = flattened(write(Story.new(seed)))
  for joke in [
    "best clothes",
    "door off the church",
    "evensong",
    "coast road",
    "somebody coughed",
    "ate the thatch",
    "hostile writers",
    "gave it a pat",
    "of a ladder",
  ] {
    expect text.count(joke) <= 1
  }
}

// This was the least eventful of 20,000 valleys.
expect 800 <= flattened(write(Story.new(6954))).words().count() < 1000

const mildreds_annals: [u8] = embed "golden/18-mildred.txt"
const annals_with_no_hoard: [u8] = embed "golden/2382.txt"
const annals_with_crowded_loss: [u8] = embed "golden/1366.txt"

test "a chronicle is word for word what its owner was shown" {
  expect write(Story.new(18, ["Mildred"])) == mildreds_annals.utf8_lossy()
  expect write(Story.new(2382)) == annals_with_no_hoard.utf8_lossy()
  expect write(Story.new(1366)) == annals_with_crowded_loss.utf8_lossy()
}
