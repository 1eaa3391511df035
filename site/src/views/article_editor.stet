// Where the article is pasted and edited.
import browser
import ../rules/code_blocks
import ../rules/line_marks
import ../rules/tally
import ../state/manuscript
import ../state/rich_paste

const breaks = ascii_set("\n")

pub view ArticleEditor() {
  <div class="handout editor">
    <header>
      <p>
        "Paste from a web page, a document or Markdown. Start a line with " <code>"#"</code> " to "
        <code>"######"</code> " for a heading, or with " <code>"Caption:"</code> " for a caption."
      </p>
      <button
        class="small"
        data-tip="Go back through the articles that you’ve replaced"
        disabled={not manuscript.has_earlier}
        on.click={manuscript.show_earlier()}
      >
        "Earlier article"
      </button>
      <button class="small" disabled={manuscript.source.is_empty()} on.click={clear()}>
        "Clear"
      </button>
      <button
        class="small"
        disabled={manuscript.source == manuscript.sample}
        on.click={manuscript.replace_with(manuscript.sample)}
      >
        "Use the sample"
      </button>
    </header>
    <SourceField/>
    <small id="contents" class="muted">{tally.contents(manuscript.blocks)}</small>
  </div>
}

// A browser's Undo would replay old edits on a text that code has put in a field. So each edition
// gets a new field, with no history, which takes over the old one's focus and scrolling.
view SourceField() {
  var has_focus = false
  var scrolled = 0

  <textarea
    key={manuscript.edition}
    id="source"
    aria-label="Your article"
    placeholder="Paste your article here."
    value={manuscript.source}
    on.mount={
      if @has_focus { Window.focus("source") }
      Window.scroll("source", 0, @scrolled)
    }
    on.focus={@has_focus = true}
    on.blur={@has_focus = is_still_focused()}
    on.scroll={@scrolled = event.top.round().to_int() else panic("a distance is finite")}
    // An input method selects its own unfinished word at each key, so only its start is noted.
    on.compositionstart={manuscript.begin_edit(event)}
    on.beforeinput={if not event.is_composing { manuscript.begin_edit(event) }}
    on.input={manuscript.finish_edit(event, value)}
    on.paste={paste(event)}
  ></textarea>
}

// Going to another window blurs a field too, though it keeps the page's focus.
fn is_still_focused() -> Bool { Window.find("#source", "id").any(found => found.1) }

fn clear() {
  manuscript.replace_with("")
  Window.focus("source")
}

fn paste(event: TextEvent) {
  manuscript.begin_edit(event)
  pasted = rich_paste.read(event.html, event.text)
  if pasted is :plain(text) and text == event.text { return }
  (start, end) = event.selection else return
  if code_blocks.ends_inside_a_fence(manuscript.source[..start]) { return }
  event.prevent_default()
  match pasted {
    :markdown(markdown) => paste_markdown(event, markdown, start, end)
    :plain(text) => paste_plain(manuscript.with_plain_breaks(text), start, end)
  }
}

// One line is quick to put in as the browser would, so that Ctrl+Z can undo it.
fn paste_plain(text: Str, start: Int, end: Int) {
  if not text.has('\n') and document.exec_command(:insert_text, text) { return }
  finish_paste("{manuscript.source[..start]}{text}", manuscript.source[end..])
}

fn paste_markdown(event: TextEvent, markdown: Str, start: Int, end: Int) {
  if line_marks.is_phrase(markdown) {
    // The plain text still has any spaces that were copied round it.
    phrase = manuscript.with_plain_breaks(event.text.replace_first(event.text.trim(), markdown))
    return finish_paste("{manuscript.source[..start]}{phrase}", manuscript.source[end..])
  }

  // A heading only counts on a line of its own.
  before = "{manuscript.source[..start].trim_end()}\n\n{markdown}"
  finish_paste(before.trim_chars(breaks), "\n\n{manuscript.source[end..].trim_chars(breaks)}")
}

// The browser can't undo what code has put in a field. It could if this used `exec_command`, but
// that takes many seconds for a long article.
fn finish_paste(up_to_caret: Str, rest: Str) {
  manuscript.replace_with(
    "{up_to_caret}{rest}",
    notice: "Pasted as Markdown.",
    button: "Undo the paste",
  )
  Window.place_caret("source", up_to_caret)
}
