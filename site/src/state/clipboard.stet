import widgets/toasts

// Copies the text, and says whether that worked. `name` is what to call it, such as "table".
pub action copy_text(text: Text, name: Text) {
  queue if running

  if await Clipboard.write(text) {
    toasts.show("Copied the {name}.", kind: :success)
  } else {
    toasts.show("This browser wouldn’t copy the {name}.", kind: :error)
  }
}
