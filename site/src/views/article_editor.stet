// Where the article is pasted and edited.
import ../rules/tally
import ../state/manuscript
import ../state/pasting

pub view ArticleEditor() {
  <div class="handout editor">
    <header>
      <p>
        "Paste from a web page, a document or Markdown. Start a line with " <code>"#"</code> " to "
        <code>"######"</code> " for a heading, or with " <code>"Caption:"</code> " for a caption."
      </p>
      <button
        class="small"
        data-tip="Go back through the articles that you’ve replaced"
        disabled={not manuscript.has_earlier}
        on.click={manuscript.show_earlier()}
      >
        "Earlier article"
      </button>
      <button class="small" disabled={manuscript.source.is_empty()} on.click={clear()}>
        "Clear"
      </button>
      <button
        class="small"
        disabled={manuscript.source == manuscript.sample}
        on.click={manuscript.replace_with(manuscript.sample)}
      >
        "Use the sample"
      </button>
    </header>
    <SourceField/>
    <small id="contents" class="muted">{tally.contents(manuscript.blocks)}</small>
  </div>
}

// A browser's Undo would replay old edits on a text that code has put in a field. So each edition
// gets a new field, with no history, which takes over the old one's focus and scrolling.
view SourceField() {
  var has_focus = false
  var scrolled = 0

  <textarea
    key={manuscript.edition}
    id="source"
    aria-label="Your article"
    placeholder="Paste your article here."
    value={manuscript.source}
    on.mount={
      if @has_focus { Window.focus("source") }
      Window.scroll("source", 0, @scrolled)
    }
    on.focus={@has_focus = true}
    on.blur={@has_focus = is_still_focused()}
    on.scroll={@scrolled = event.top.round().to_int() else panic("a distance is finite")}
    // An input method selects its own unfinished word at each key, so only its start is noted.
    on.compositionstart={manuscript.begin_edit(event)}
    on.beforeinput={if not event.is_composing { manuscript.begin_edit(event) }}
    on.input={manuscript.finish_edit(event, value)}
    on.paste={pasting.paste_in_editor(event)}
  ></textarea>
}

// Going to another window blurs a field too, though it keeps the page's focus.
fn is_still_focused() -> Bool { Window.find("#source", "id").any(found => found.1) }

fn clear() {
  manuscript.replace_with("")
  Window.focus("source")
}
