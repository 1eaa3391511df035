// Guesses at the blocks of a text that has no marks to say what they are.
import unicode
import ./block { Block }
import ./emphasis

// A longer line isn't taken for a heading.
const longest_heading = 80

// The first and last code points of each range of them.
const closing_marks = ["Terminal_Punctuation", "Quotation_Mark"].flat_map(
  name => unicode.property_ranges(name) else panic("Unicode has this property")
)

// Plain text has either a line for each paragraph, or lines that were broken at some 70 columns.
pub fn looks_wrapped(earlier: Str, line: Str) -> Bool {
  line[0] is 'a'..='z'
    or (earlier.char_count() >= 60 and line.char_count() <= 100 and not ends_a_phrase(earlier))
}

pub fn looks_like_a_heading(block: Block) -> Bool {
  block.kind is :paragraph
    and block.text.char_count() <= longest_heading
    // A footnote's star comes after the full stop.
    and not ends_a_phrase(block.text.trim_end_chars(emphasis.marks))
}

fn ends_a_phrase(text: Str) -> Bool {
  var rest = text
  match rest.next_back() else return false {
    // A heading is often a question.
    '?' | '？' | '؟' => false
    '…' | ')' | '）' => true
    last => closing_marks.chunks(2).any(range => range[0] <= Int(last) <= range[1])
  }
}
