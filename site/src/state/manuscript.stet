// The article that's being previewed.
import storage
import widgets/toasts
import ../rules/article

pub const sample: Str = embed "sample.md"

live saved = storage.slot<Text>("article", sample, on.outside_change: replace_with.stop())

pub live source = @saved.value
pub live blocks = article.parse(@source)

pub fn revise(text: Str) {
  // Bringing back the earlier article would now lose this edit.
  replace_with.stop()
  @saved.set(text)
}

// Replaces the whole article, and offers for a while to bring the earlier one back.
pub action replace_with(text: Text) {
  restart if running

  earlier = copy @source
  @saved.set(text)
  if await toasts.show_with_button("The article was replaced.", "Bring it back") {
    @saved.set(earlier)
  }
}
