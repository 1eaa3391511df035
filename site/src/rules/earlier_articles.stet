// Which articles are kept when the one that's showing gives way to another.

// An edit is one that the browser makes in the editor. The page makes the other changes itself.
pub table Change | is_edit: Bool {
  edit_of_part   | true
  edit_of_all    | true
  replacement    | false
  going_back     | false
}

// The articles that are kept after a change that takes all of one. The latest is last.
pub fn kept_after(change: Change, kept: [Text], showing: Text, next: Text) -> List<Text> {
  // No article with any words is lost. Each is still kept, or else it's the one that shows next.
  claim every article in kept { article.is_blank() or result.has(article) or article == next }
  claim showing.is_blank() or result.has(showing) or showing == next

  others = kept.filter(it => it != showing)

  // Going back puts this article behind all the others, so that it comes round again.
  all = if change == :going_back { [showing] + others } else { others + [showing] }

  // Ctrl+Z and Redo can take an edit's text away again unnoticed, so if that's kept, it stays kept.
  all.filter(it => not it.is_blank() and (change.is_edit or it != next))
}
