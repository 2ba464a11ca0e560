// Puts the chronicle together, with a chapter for each reign.
import ./page
import ./telling/frame
import ./telling/reigns
import ./telling/story { Story }
import ./telling/voice { Voice }

pub fn write(seed: Int, hen_names: [Text]) -> Text {
  story = Story.new(seed, hen_names)
  var voice = Voice.new(seed)
  var blocks = frame.prologue(story, seed, edit voice)
  for at, heading in reigns.headings(story) {
    blocks.push(heading)
    blocks.push(:paragraph(reigns.accession(story, at, edit voice)))
    blocks.push(:paragraph(reigns.ending(story, at, edit voice)))
  }

  page.render(blocks + frame.epilogue(story, edit voice))
}
