// Measures an article's headings, word by word.
import ../rules/block { Block }
import ../rules/headings { Ems, Heading, Word }
import ../rules/typefaces { Typeface }
import ../rules/words
import ./fonts { Fonts }

// The headings among these blocks, with no words yet.
pub fn headings_in(blocks: [Block]) -> List<Heading> {
  var found = List<Heading>()
  for i, block in blocks {
    if block.kind is :heading(role) {
      found.push(Heading { block: i, role, text: block.text, words: [] })
    }
  }

  found
}

// `earlier` were measured in the same font. An edit leaves most of them as they were.
pub fn with_words(all: [Heading], face: Typeface, earlier: [Heading]) -> List<Heading> {
  var known = Map.of(earlier, heading => (heading.text, heading.words))
  fresh = all.map(heading => heading.text).filter(text => not known.has(text))
  split = fresh.map(text => words.split(text))
  var texts = Set<Text>()
  for row in split {
    for i, word in row {
      texts.add(word.text)
      texts.add(with_next(row, i))
    }
  }

  widths = Fonts.bold_widths(texts.keys(), face.stack)
  for i, text in fresh { known[text] = measured(split[i], widths) }
  all.map(heading => Heading { ..heading, words: known[heading.text] })
}

fn measured(row: [words.Word], widths: Map<Text, F64>) -> List<Word> {
  List.filled_by(row.size, i => {
    next = if row.get(i + 1) is some(word) { widths[word.text] } else { 0.0 }
    advance = in_ems(widths[with_next(row, i)] - next)
    Word { text: row[i].text, width: in_ems(widths[row[i].text]), advance }
  })
}

// Fonts kern across a space or a hyphen, so each word is measured with the next one too.
fn with_next(row: [words.Word], at: Int) -> Text {
  if row.get(at + 1) is some(next) { row[at].run_on + next.text } else { row[at].text }
}

// Kerning can leave a word that has next to no width with less than none.
fn in_ems(width: F64) -> Ems {
  Ems.units((max(width, 0.0) * 1e6).round().to_int() else panic("a text's width is a number"))
}
