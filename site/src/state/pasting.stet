// Where a paste goes: in the article's place, or into it at the editor's caret.
import browser
import ../rules/code_blocks
import ../rules/line_marks
import ./manuscript { with_plain_breaks }
import ./rich_paste { Pasted }

const breaks = ascii_set("\n")

// A paste that no field takes is a new article, unless it's blank. Returns whether it was one.
pub fn paste_as_article(event: TextEvent) -> Bool {
  if event.in_text_field and not is_in_a_list(event) { return false }
  text = match rich_paste.read(event.html, event.text) {
    :markdown(pasted) | :plain(pasted) => with_plain_breaks(pasted)
  }

  if text.is_blank() { return false }
  if text != manuscript.source { manuscript.replace_with(text) }
  true
}

// A drop-down list counts as a text field, though it takes no paste.
fn is_in_a_list(event: TextEvent) -> Bool {
  browser.event_of(event.handle)?.target?.as<Element>()?.closest("select") is not none
}

// Text that needs no change, or that goes into a block of code, is left for the browser to put in.
// That's an edit like any other.
pub fn paste_in_editor(event: TextEvent) {
  manuscript.begin_edit(event)
  pasted = rich_paste.read(event.html, event.text)
  if pasted is :plain(text) and text == event.text { return }
  (start, end) = event.selection else return
  if code_blocks.ends_inside_a_fence(manuscript.source[..start]) { return }
  event.prevent_default()
  if pasted is :markdown(markdown) and not line_marks.is_phrase(markdown) {
    paste_blocks(markdown, start, end)
  } else {
    paste_words(pasted, event.text, start, end)
  }
}

// A heading only counts on a line of its own.
fn paste_blocks(markdown: Str, start: Int, end: Int) {
  before = "{manuscript.source[..start].trim_end()}\n\n{markdown}"
  finish_paste(before.trim_chars(breaks), "\n\n{manuscript.source[end..].trim_chars(breaks)}")
}

fn paste_words(pasted: Pasted, copied: Str, start: Int, end: Int) {
  words = with_plain_breaks(match pasted {
    :plain(text) => text
    // The plain text still has any spaces that were copied round the phrase.
    :markdown(phrase) => copied.replace_first(copied.trim(), phrase)
  })

  // One line of plain text is quick to put in as the browser would, so that Ctrl+Z can undo it.
  is_plain_line = pasted is :plain(_) and not words.has('\n')
  if is_plain_line and document.exec_command(:insert_text, words) { return }
  finish_paste("{manuscript.source[..start]}{words}", manuscript.source[end..])
}

// The browser can't undo what code has put in a field. It could if this used `exec_command`, but
// that takes many seconds for a long article.
fn finish_paste(up_to_caret: Str, rest: Str) {
  manuscript.replace_with(
    "{up_to_caret}{rest}",
    notice: "Pasted as Markdown.",
    button: "Undo the paste",
  )
  Window.place_caret("source", up_to_caret)
}
