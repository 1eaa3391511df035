// The design that's being worked on.
import storage
import ../rules/design { Design }

live saved = storage.slot("design", Design {})

pub live current = @saved.value
