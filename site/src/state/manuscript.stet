// The article that's being previewed.
import json { Json }
import storage
import widgets/toasts
import ../rules/article

pub const sample: Str = embed "sample.md"

live saved = storage.slot<Text>("article", sample, on.outside_change: follow_other_tab())

// This goes up whenever the article changes by anything but an edit in the editor's field.
pub var edition = 0

// The articles that were replaced, with the latest last. They're kept until the tab is closed.
data SetAside is Json { articles: List<Text> = [] }

live set_aside = storage.slot("earlier_articles", SetAside {}, area: :session)

// Ctrl+Z can bring one of them back to the editor. It stays set aside, in case of a Redo.
live others = @set_aside.value.articles.filter(it => it != @source)

pub live has_earlier = not @others.is_empty()
pub live source = with_plain_breaks(@saved.value)
pub live blocks = article.parse(@source)

// A textarea drops carriage returns, so its caret wouldn't match an article that kept them.
pub fn with_plain_breaks(text: Str) -> Text { text.replace("\r\n", "\n").replace("\r", "\n") }

pub fn revise(text: Str) {
  // Bringing back the earlier article would now lose this edit.
  replace_with.stop()
  @saved.set(text)
}

fn follow_other_tab() {
  replace_with.stop()
  @edition += 1
}

pub fn set_article_aside() { keep(@others + [@source]) }

// Replaces the whole article, and offers for a while to bring the earlier one back.
pub action replace_with(
  text: Text,
  notice: Text = "The article was replaced.",
  button: Text = "Bring it back",
) {
  restart if running

  earlier = copy @source
  switch_to(text)
  if await toasts.show_with_button(notice, button) {
    switch_to(earlier)

    // The notice would hand the focus back to the old editor, which is about to go.
    Window.focus_match("#source", 0)
  }
}

fn switch_to(text: Str) {
  keep((@others + [@source]).filter(it => it != text))
  @saved.set(text)
  @edition += 1
}

// This article goes behind all the others, so it comes round again.
pub fn show_earlier() {
  var rest = copy @others
  latest = rest.pop() else return
  rest.insert(0, @source)
  keep(rest)
  revise(latest)
  @edition += 1
}

fn keep(articles: [Text]) {
  @set_aside.set(SetAside { articles: articles.filter(it => not it.is_blank()) })
}

// A tab that's frozen, or kept for the Back button, doesn't hear what the others save.
task catch_up {
  loop {
    await Window.wait_for(["visibilitychange", "pageshow"])
    @saved.read_again()
  }
}
