// Puts the chronicle together, with a chapter for each reign.
import ./page { Block }
import ./telling/anecdotes
import ./telling/breeds
import ./telling/calamities
import ./telling/editor
import ./telling/frame
import ./telling/passage { Passage }
import ./telling/reigns
import ./telling/snow
import ./telling/story { Story }
import ./telling/voice { Voice }

// About thirteen minutes, read aloud.
const word_budget = 2000

pub fn write(
  seed: Int,
  hen_names: [Text],
  budget: Int = word_budget,
  child_name: Str? = none,
) -> Text uses nothing {
  story = Story.new(seed, hen_names, child_name)
  var voice = Voice.new(seed)

  // Breeds come first, so that they have the titles that `breeds.all` gives them in a life.
  // Calamities come last, since they may blame a storm that another passage has described.
  passages = breeds.passages(story, seed, edit voice)
    + snow.passages(story, edit voice)
    + anecdotes.passages(story)
    + calamities.passages(story, edit voice)

  // Whether the reckoning dates a turn of the snow depends on which passages are printed, so that
  // sentence can't be measured beforehand. If it doesn't fit, the editor has to try again.
  var room = budget - page.word_count(assemble(story, seed, [], none, voice))
  loop {
    printed = editor.abridge(passages, room)
    blocks = assemble(story, seed, printed, snow.untold_turn(story, printed), copy voice)
    if page.word_count(blocks) <= budget or room <= 0 { return page.render(blocks) }
    room -= 1
  }
}

// This has its own copy of the voice, so that the frame is worded as it was when it was measured.
fn assemble(
  story: Story,
  seed: Int,
  passages: [Passage],
  snow_turn: Text?,
  take voice: Voice,
) -> List<Block> {
  in_order = snow.with_losses_delayed(story.history.book, passages.sorted_by(entry => entry.year))
  var blocks = frame.prologue(story, seed, edit voice)
  for at, heading in reigns.headings(story) {
    blocks.push(heading)
    blocks.push(:paragraph(reigns.accession(story, at, edit voice)))
    blocks += passage.dated(in_order.filter(entry => story.history.reigns[at].includes(entry.year)))
    blocks.push(:paragraph(reigns.ending(story, at, edit voice)))
  }

  blocks + frame.epilogue(story, snow_turn, edit voice)
}
