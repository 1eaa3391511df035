// Splits a heading into its words, which are the pieces that a line can end between.
import unicode

// `text` is how it's drawn at a line's end. `run_on` is how it's drawn before the next word, which
// includes the space between them.
pub data Word { text: Text, run_on: Text }

// An opening mark stays with what follows it, any other mark with what precedes it, and glue with
// both. An ideograph is any Chinese or Japanese character.
type Kind = space | glue | hyphen | dash | opening | mark | ideograph | letter

// A word that's being read. `last` is the kind of its last character, leaving out marks.
type Draft { text: Text = "", space: Text = "", last: Kind = :letter }

const soft_hyphen = "\u{ad}"

// The first and last code points of each range of them.
const ideographs = ["scx=Han", "scx=Hiragana", "scx=Katakana"].flat_map(
  name => unicode.property_ranges(name) else panic("Unicode has this script")
)

pub fn split(heading: Str) -> List<Word> {
  var words = List<Word>(), word = Draft {}
  for c in heading.chars {
    kind = kind_of(c)
    if word.ends_before(c, kind) {
      opening = if word.space.is_empty() { word.take_opening() } else { "" }
      word.add_to(edit words)
      word = Draft { text: opening }
    }

    word.push(c, kind)
  }

  word.add_to(edit words)
  words
}

fn Draft.ends_before(self, c: Char, kind: Kind) -> Bool {
  if not @space.is_empty() { return kind != :space }
  match kind {
    :space | :glue | :opening | :mark => false
    :hyphen | :dash => @last == :hyphen
    :ideograph => @last != :glue
    :letter => @last is :hyphen | :dash | :ideograph and not (c.is_digit() and @is_a_minus_sign())
  }
}

fn Draft.is_a_minus_sign(self) -> Bool { unicode.split_prefix_where(@text, is_opening).1 == "-" }

fn Draft.push(edit self, c: Char, kind: Kind) {
  if kind != :space {
    @text.push_char(c)
    if kind is not :opening | :mark { @last = kind }
  } else if c is not ' ' | '\t' {
    @space.push_char(c)
  } else if @space != " " {
    // A browser draws a run of plain spaces and tabs as one space.
    @space.push(' ')
  }
}

fn Draft.take_opening(edit self) -> Text {
  opening: Text = unicode.split_suffix_where(@text, is_opening).1
  @text.truncate(@text.size - opening.size)
  opening
}

// A soft hyphen only shows at a line's end.
fn Draft.add_to(self, edit words: List<Word>) {
  if @text.is_empty() { return }
  letters = @text.replace(soft_hyphen, "")
  text = if @text.ends_with(soft_hyphen) { "{letters}-" } else { letters }
  words.push(Word { text, run_on: "{letters}{@space}" })
}

fn is_opening(c: Char) -> Bool { kind_of(c) == :opening }

fn kind_of(c: Char) -> Kind {
  if c is '\u{a0}' | '\u{2007}' | '\u{2011}' | '\u{202f}' | '\u{2060}' | '\u{feff}' { return :glue }
  if c.is_space() or c == '\u{200b}' { return :space }
  if c == '-' { return :hyphen }
  if c == '\u{ad}' { return :dash }
  if c is '"' | '\'' | '¿' | '¡' | '#' | '@' { return :opening }
  match unicode.category(c) {
    :dash_punctuation => :dash
    :open_punctuation | :initial_punctuation => :opening
    :close_punctuation | :final_punctuation | :other_punctuation => :mark
    :nonspacing_mark | :spacing_mark | :enclosing_mark | :format => :mark
    else => if is_ideograph(c) { :ideograph } else { :letter }
  }
}

fn is_ideograph(c: Char) -> Bool {
  Int(c) > 127 and ideographs.chunks(2).any(range => range[0] <= Int(c) <= range[1])
}
