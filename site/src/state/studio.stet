// The design that's being worked on, which is saved at every change, and its history.
import storage
import extra/undo { History }
import ../rules/design { Design }

var history = History<Design>.new()

// The design as it was before the slider that's moving was grabbed.
var before_slide: Design? = none

live saved = storage.slot("design", Design {}, on.outside_change: forget_history())

pub live current = @saved.value

live has_slid = @before_slide is some(before) and before != @current

pub live can_undo = @has_slid or @history.can_undo()
pub live can_redo = not @has_slid and @history.can_redo()

pub fn change_to(next: Design) {
  end_slide()
  slide_to(next)
  end_slide()
}

// All the changes up to `end_slide` are one step for Undo.
pub fn slide_to(next: Design) {
  if @before_slide is none { @before_slide = @current }
  @saved.set(next)
}

pub fn end_slide() {
  if @before_slide.take() is some(before) and before != @current { @history.record(before) }
}

pub fn undo_change() {
  end_slide()
  var restored = copy @current
  if @history.undo(edit restored) { @saved.set(restored) }
}

pub fn redo_change() {
  end_slide()
  var restored = copy @current
  if @history.redo(edit restored) { @saved.set(restored) }
}

// Undo would erase what another tab has just done.
fn forget_history() {
  @history.clear()
  @before_slide = none
}

// A tab that's frozen, or kept for the Back button, doesn't hear what the others save.
task catch_up {
  loop {
    await Window.wait_for(["visibilitychange", "pageshow"])
    @saved.read_again()
  }
}
