// The design that's being worked on, which is saved at every change.
import storage
import ../rules/design { Design }

live saved = storage.slot("design", Design {})

pub live current = @saved.value

pub fn change_to(next: Design) { @saved.set(next) }
