// Puts together the lives of the birds that were asked for.
import ./page
import ./telling/blame
import ./telling/life
import ./telling/story { Story }

pub data UnknownBirds { names: List<Text> }

pub fn write(story: Story, wanted: [Text]) -> Text uses nothing {
  unknown = wanted.filter(name => story.names.find_bird(name) is none)
  if not unknown.is_empty() { fail UnknownBirds { names: unknown } }

  birds = wanted.filter_map(name => story.names.find_bird(name))
  culprits = blame.culprits(story.history)
  page.render(birds.flat_map(bird => life.tell(story, culprits, bird)))
}
