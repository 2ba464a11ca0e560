// Lays out headings, paragraphs and boxed notices as plain text.
import unicode
import unicode/wrapping

const page_width = 72
const notice_width = 48

pub type Block = heading(List<Text>) | paragraph(Text) | notice(title: List<Text>, body: List<Text>)

pub fn render(blocks: [Block]) -> Text {
  var text = ""
  for at, block in blocks {
    if at > 0 {
      text.add(if block is :heading(_) { "\n\n" } else { "\n" })
    }

    for line in block.lines() { text.add("{line.trim_end()}\n") }
  }

  text
}

// Counts what's read aloud, which leaves out the sides of a box.
pub fn word_count(blocks: [Block]) -> Int {
  blocks.sum(block => match block {
    :heading(lines) => lines.sum(line => line.words().count())
    :paragraph(text) => text.words().count()
    :notice(title, body) => (title + body).sum(line => line.words().count())
  })
}

fn Block.lines(self) -> List<Text> {
  match self {
    :heading(lines) => centered(lines, page_width)
    :paragraph(text) => wrapped(text, page_width)
    :notice(title, body) => {
      inside =
        centered(title, notice_width) + [""] + body.flat_map(line => wrapped(line, notice_width))
      centered(boxed(inside), page_width)
    }
  }
}

fn boxed(lines: [Text]) -> List<Text> {
  edge = "+{"-".repeat(notice_width + 4)}+"
  [edge] + lines.map(line => "|  {unicode.pad_end(line, notice_width)}  |") + [edge]
}

fn centered(lines: [Text], width: Int) -> List<Text> {
  lines.map(line => unicode.center(line, width))
}

fn wrapped(text: Str, width: Int) -> List<Text> {
  wrapping.at_spaces(text, F64(width), word => F64(unicode.display_width(word)))
}
