// Puts the chronicle together, with a chapter for each reign.
import ./page { Block }
import ./telling/anecdotes
import ./telling/calamities
import ./telling/editor
import ./telling/frame
import ./telling/notices
import ./telling/order
import ./telling/passage { Passage }
import ./telling/reigns
import ./telling/snow
import ./telling/story { Story }
import ./telling/voice { Voice }

// About thirteen minutes, read aloud.
const word_budget = 2000

pub fn write(story: Story) -> Text uses nothing { write_within(story, word_budget) }

// Only tests choose another budget, to see what's kept in a tight one or what's cut from the usual.
pub fn write_within(story: Story, budget: Int) -> Text uses nothing {
  var voice = copy story.voice

  // Calamities are worded last, since they may blame a storm that another passage has described.
  // This is also the order in which the editor breaks ties, but not the order of telling.
  passages = notices.passages(story)
    + snow.passages(story, edit voice)
    + anecdotes.passages(story)
    + calamities.passages(story, edit voice)

  // Whether the reckoning dates a turn of the snow depends on which passages are printed, so that
  // sentence can't be measured beforehand. If it doesn't fit, the editor has to try again.
  var room = budget - page.word_count(assemble(story, [], none, voice))
  loop {
    printed = order.arranged(story.history.book, editor.abridge(passages, room))
    blocks = assemble(story, printed, snow.untold_turn(story, printed), copy voice)
    if page.word_count(blocks) <= budget or room <= 0 { return page.render(blocks) }
    room -= 1
  }
}

// This has its own copy of the voice, so that the frame is worded as it was when it was measured.
fn assemble(story: Story, printed: [Passage], snow_turn: Text?, take voice: Voice) -> List<Block> {
  var blocks = frame.prologue(story, edit voice)
  for at, heading in reigns.headings(story) {
    blocks.push(heading)
    blocks.push(:paragraph(reigns.accession(story, at, edit voice)))
    blocks += passage.dated(printed.filter(entry => story.history.reigns[at].includes(entry.year)))
    blocks.push(:paragraph(reigns.ending(story, at, edit voice)))
  }

  blocks + frame.epilogue(story, snow_turn, edit voice)
}
