// Reads a printed chronicle or life as a person would, so that the tests in this folder can set
// what it says beside the record. None of them may use the code in telling/ to work out what should
// be said.
import /src/biography
import /src/chronicle
import /src/history { History }
import /src/names { Names }
import /src/names/given { Given }
import /src/register { BirdId, Egg, Storm }
import /src/telling/story { Story }

// A dated paragraph, less its date, with the notice and the verdict on it that may follow.
pub data Entry { year: Int, text: Text, notice: Text = "", verdict: Text = "" }

// A birth is known by its notice, and any other entry by the first of these phrases that it has.
pub table Kind    | mark: Str? {
  birth           | none
  disproof        | "says the notice"
  snow_lost       | "one snow egg left"
  snow_found      | "it snowed"
  snow_lost_again | "the last snow egg was spent"
  fallen_hoard    | "the high shelf held"
  famine          | "The barley"
  last_founder    | "the last of the first hens"
  best_gamble     | "who repaid it"
  oldest_egg      | "the back of the shelf"
  ceremony        | "was cracked"
}

pub fn Entry.kind(self) -> Kind {
  if @notice != "" { return :birth }
  Kind.all.first_where(kind => kind.mark is some(mark) and says(@text, mark))
    else panic("no test checks this entry: {@text}")
}

pub data Chapter { heading: Text, accession: Text, entries: List<Entry>, ending: Text }

pub data Annals {
  history: History,
  names: Names,
  text: Text,  // All of it, on one line.
  prologue: Text,
  chapters: List<Chapter>,
  reckoning: Text,
  is_uncut: Bool = false,
}

pub fn Annals.new(seed: Int, hens: [Text] = [], child: Str? = none) -> Annals {
  read_annals(chronicle.write(Story.new(seed, hens, child)), seed, Given.new(hens, child))
}

// A chronicle with room for every entry, including those that are usually cut for length.
pub fn Annals.uncut(seed: Int) -> Annals {
  printed = chronicle.write_within(Story.new(seed), budget: 1_000_000)
  Annals { ..read_annals(printed, seed, Given.new()), is_uncut: true }
}

fn read_annals(printed: Str, seed: Int, given: Given) -> Annals {
  history = History.new(seed)
  sections = printed.split_text("\n\n\n")
  Annals {
    names: Names.new(history, seed, given),
    history,
    text: flattened(printed),
    prologue: flattened(sections[0]),
    chapters: sections[1..sections.size - 1].map(section => read_chapter(section)),
    reckoning: flattened(sections[sections.size - 1]),
  }
}

// A chronicle that's kept for a rare passage, which random seeds might miss. If a change to the
// history takes that passage away, find another seed that has it.
pub fn Annals.saying(seed: Int, phrase: Str) -> Annals {
  annals = Annals.new(seed)
  expect says(annals.text, phrase)
  annals
}

pub fn Annals.entries(self) -> List<Entry> { @chapters.flat_map(chapter => chapter.entries) }

// Passages are left out only to keep within 2,000 words. No passage has 100, and the editor may
// allow up to 100 too many for the dates, so a chronicle that's shorter than this is whole.
pub fn Annals.may_be_abridged(self) -> Bool { not @is_uncut and @text.words().count() >= 1800 }

// The last word of the child's name as it's printed, if the valley has a child.
pub fn Annals.child(self) -> Str? {
  (before, some(_)) = @text.cut_text(", aged six,") else return none
  before.cut_last(' ').1 else panic("the child has no name")
}

pub fn Annals.bird(self, id: BirdId) -> Str { @names.bird(id) }

pub fn Annals.layer(self, storm: Storm) -> Str { @bird(@history.book.eggs[storm.egg].dam) }

pub fn Annals.keeper_in(self, year: Int) -> Str {
  @names.keepers[@history.reigns.count(reign => reign.last < year)].name
}

pub fn Annals.storms_in(self, year: Int) -> List<Storm> {
  @history.book.storms.filter(storm => storm.year == year)
}

// The year's one chick, and the egg that it came from.
pub fn Annals.hatching_in(self, year: Int) -> (BirdId, Egg) {
  book = @history.book
  at = book.birds.find_where(bird => bird.born == year) else panic("nothing was hatched in {year}")
  (BirdId(at), book.eggs[book.birds[at].egg else panic("no founder was hatched")])
}

pub fn Annals.is_famine(self, year: Int) -> Bool { @history.outcomes[year - 1].is_famine }

// Each paragraph is on one line.
pub data Life { id: BirdId, name: Text, birth: Text, works: Text, posterity: Text }

// A chronicle, with the life of every bird in the order of the register.
pub data Valley { annals: Annals, lives: List<Life> }

pub fn Valley.new(seed: Int, hens: [Text] = [], child: Str? = none) -> Valley {
  annals = Annals.new(seed, hens, child)
  names = annals.names.birds
  var lives = List<Life>()
  for at, section in biography.write(Story.new(seed, hens, child), names).split_text("\n\n\n") {
    [heading, birth, works, posterity] = section.split_text("\n\n").map(block => flattened(block))
      else panic("the wrong number of paragraphs: {section}")
    expect heading == "THE LIFE OF {names[at]}"
    lives.push(Life { id: BirdId(at), name: names[at], birth, works, posterity })
  }

  expect lives.size == names.size
  Valley { annals, lives }
}

// Like `Annals.saying`, for a rare sentence in any bird's life.
pub fn Valley.saying(seed: Int, phrase: Str) -> Valley {
  valley = Valley.new(seed)
  expect valley.lives.any(life => says("{life.works} {life.posterity}", phrase))
  valley
}

// Names for all six hens, each of this many words. Those of six leave the least room for entries.
pub fn wordy_hens(length: Int = 6) -> List<Text> {
  "A B C D E F".words().map(letter => "{letter} ".repeat(length))
}

// The text on one line, without the sides of its boxes.
pub fn flattened(text: Str) -> Text {
  text.words().filter(word => word != "|" and not word.starts_with("+--")).join(" ")
}

fn read_chapter(section: Str) -> Chapter {
  blocks = section.split_text("\n\n")
  var entries = List<Entry>()
  for block in blocks[2..blocks.size - 1] {
    text = flattened(block)
    if read_entry(text, entries.last()?.year) is some(entry) {
      entries.push(entry)
    } else if block.trim().starts_with("+--") {
      expect entries[entries.size - 1].notice == ""
      entries[entries.size - 1].notice = text
    } else {
      expect entries[entries.size - 1].notice != "" and entries[entries.size - 1].verdict == ""
      entries[entries.size - 1].verdict = text
    }
  }

  Chapter {
    heading: flattened(blocks[0]),
    accession: flattened(blocks[1]),
    entries,
    ending: flattened(blocks[blocks.size - 1]),
  }
}

const gaps: List<Text> = [
  "That same year ", "The next year ", "Two years later ", "Three years later ",
  "Four years later ",
]

fn read_entry(paragraph: Str, previous_year: Int?) -> Entry? {
  for gap, date in gaps {
    if paragraph.strip_prefix(date) is some(text) {
      return Entry { year: (previous_year else panic("later than what?")) + gap, text }
    }
  }

  (figures, text) = (try paragraph.strip_prefix("In ")).trim_prefix("the year ").cut(' ')
  Entry { year: try figures.to_int(), text: try text }
}

// Like `contains`, but a phrase that ends in "Agnes" isn't found where the text has "Agnes II".
pub fn says(text: Str, phrase: Str) -> Bool {
  text.split_text(phrase)[1..].any(rest => {
    next_word = rest.words().first() else return true
    numeral = next_word.trim_chars(ascii_set(",.;"))
    if not rest.starts_with(" ") { return not (rest[0].is_letter() or rest[0].is_digit()) }
    phrase.ends_with(".") or not numeral.bytes.all(letter => "IVXLC".has(letter))
  })
}

pub fn says_any(text: Str, phrases: [Text]) -> Bool { phrases.any(phrase => says(text, phrase)) }

expect says("of Agnes.", "of Agnes") and says("of Agnes II and of Agnes", "of Agnes")
expect not says("of Agnes II, who", "of Agnes") and not says("of Agnes III", "of Agnes II")
expect read_entry("In the year 3 it hailed.", none) == Entry { year: 3, text: "it hailed." }
expect read_entry("Two years later it hailed.", 40) == Entry { year: 42, text: "it hailed." }
expect read_entry("Its habit proved to be as stated.", 40) is none
expect Annals.uncut(12270).entries().size > Annals.new(12270).entries().size
