// A link carries a whole design after its #, so nothing is sent to a server.
import browser
import codec
import json
import router
import widgets/dialog
import widgets/toasts
import ../rules/design { Design }
import ./clipboard
import ./studio

const prefix = "design="

live fragment = router.fragment()

pub fn copy_link() {
  here = "{window.location.origin}{window.location.pathname}"
  clipboard.copy_text("{here}#{prefix}{codec.base64(json.encode(studio.current))}", "link")
}

task open_link {
  restart on @fragment

  encoded = copy @fragment.strip_prefix(prefix) else return
  if decode(encoded) is some(linked) {
    if await may_replace_with(linked) { studio.change_to(linked) }
  } else {
    toasts.show("That link is damaged, so your design hasn’t changed.", kind: :error)
  }

  // Otherwise a reload would bring the link's design back over any later work.
  router.replace("/")
}

fn decode(encoded: Str) -> Design? {
  claim never panics

  json.try_decode<Design>(try (try codec.from_base64(encoded)).utf8())
}

fn may_replace_with(linked: Design) -> Bool {
  if studio.current == linked or studio.current == (Design {}) { return true }
  await dialog.confirm(
    "Open the design in this link?",
    detail: "It takes the place of the one that you’ve been working on.",
    accept: "Open it",
    decline: "Keep mine",
  )
}
