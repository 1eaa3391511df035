// The article that's being previewed, and every way that it changes.
import browser
import json { Json }
import storage
import widgets/toasts
import ../rules/article
import ../rules/earlier_articles { Change }

pub const sample: Str = embed "sample.md"

live saved = storage.slot<Text>("article", sample, on.outside_change: after_change(is_edit: false))

// This goes up whenever the article changes by anything but an edit in the editor's field.
pub var edition = 0

// The articles that were replaced, with the latest last. They're kept until the tab is closed.
data SetAside is Json { articles: List<Text> = [] }

live set_aside = storage.slot("earlier_articles", SetAside {}, area: :session)

// Ctrl+Z can bring one of them back to the editor. It stays set aside, in case of a Redo.
live others = @set_aside.value.articles.filter(it => it != @source)

pub live has_earlier = not @others.is_empty()
pub live source = with_plain_breaks(@saved.value)
pub live blocks = article.parse(@source)

// A textarea drops carriage returns, so its caret wouldn't match an article that kept them.
pub fn with_plain_breaks(text: Str) -> Text { text.replace("\r\n", "\n").replace("\r", "\n") }

// Nothing else writes the article, so it's set aside before anything takes all of it. If another
// tab replaces it, that tab keeps it.
fn change_to(text: Str, change: Change) {
  if change != :edit_of_part {
    articles = earlier_articles.kept_after(change, @set_aside.value.articles, @source, text)
    @set_aside.set(SetAside { articles })
  }

  @saved.set(text)
  after_change(is_edit: change.is_edit)
}

fn after_change(is_edit: Bool) {
  // The offer was to undo the change before this one.
  offer_back.stop()
  if not is_edit { @edition += 1 }
}

// Replaces the whole article, and offers for a while to bring the earlier one back.
pub fn replace_with(
  text: Str,
  notice: Str = "The article was replaced.",
  button: Str = "Bring it back",
) {
  earlier = copy @source
  change_to(text, :replacement)
  offer_back(earlier, notice, button)
}

action offer_back(earlier: Text, notice: Text, button: Text) {
  restart if running

  if await toasts.show_with_button(notice, button) {
    change_to(earlier, :replacement)

    // The notice would hand the focus back to the old editor, which is about to go.
    Window.focus_match("#source", 0)
  }
}

pub fn show_earlier() {
  latest = copy @others.last() else return
  change_to(latest, :going_back)
}

// Whether all of the article's words were selected as the edit that's under way began.
var had_all_selected = false

pub fn begin_edit(event: TextEvent) { @had_all_selected = selects_all(event, @source) }

pub fn finish_edit(event: TextEvent, text: Str) {
  change_to(text, if takes_all(event, text) { :edit_of_all } else { :edit_of_part })
  @had_all_selected = false
}

// Whether the edit that left this text replaced the whole article, or removed it.
fn takes_all(event: TextEvent, text: Str) -> Bool {
  is_replaced = match event.input_type {
    // Undo selects what it puts back. What a Redo replaces was set aside the first time.
    "historyUndo" => selects_all(event, text)
    "historyRedo" => false
    else => @had_all_selected
  }

  // Deleting an article a letter at a time leaves nothing that's worth keeping.
  is_replaced or (text.is_blank() and @source.trim().char_count() > 1)
}

fn selects_all(event: TextEvent, text: Str) -> Bool {
  event.selection is some((start, end))
    and start < end
    and text[..start].is_blank()
    and text[end..].is_blank()
}

// A tab that's frozen, or kept for the Back button, doesn't hear what the others save.
task catch_up {
  loop {
    await Window.wait_for(["visibilitychange", "pageshow"])
    @saved.read_again()
  }
}
