import test_tabs { open_tab }
import ../rules/examples { largest, plain, smallest }
import ../views/driving { EvenFonts, enter, open_with }
import ./fonts { Fonts }

with test_tabs, Fonts = EvenFonts {}

fn link_to(text: Str) -> Text { "/#design={codec.base64(text)}" }

test "a link brings the design to someone else, and their later work outlasts a reload" {
  tab = open_with(plain)
  tab.click("Copy link")
  link = tab.copied() else ""
  friend = open_tab("/#{link.cut('#').1 else ""}", browser: "friend")
  expect friend.stored(:local, "design") == json.encode(plain)
  enter(friend, "Wide base", "21")
  friend.reload()
  expect friend.value("Wide base") == "21" and not friend.is_visible("Open it")
}

test "a link asks before it replaces someone's own design" {
  (answer, minimum) = each(("Open it", "15"), ("Keep mine", "12"))
  tab = open_with(plain)
  tab.visit(link_to(`{"minimum":15}`))
  tab.click(answer)
  expect tab.value("Minimum size") == minimum
}

test "a link that's cut short or breaks a rule is refused" {
  text = each(
    `{"minimum":1`,
    `{"steps":{"h1":0}}`,
    `{"narrow":{"width":320,"base":16,"ratio":0.9}}`,
    `{"narrow":{"width":1440,"base":16,"ratio":1.2}}`,
  )
  tab = open_with(plain)
  tab.visit(link_to(text))
  expect tab.is_visible("That link is damaged, so your design hasn’t changed.")
  expect tab.stored(:local, "design") == json.encode(plain)
}

test "a link can hold the largest and the smallest designs, and nothing past them" {
  for extreme in [largest, smallest] {
    expect decode(codec.base64(json.encode(extreme))) == extreme
  }

  for text in [
    `{"wide":{"width":3841,"base":40,"ratio":2}}`,
    `{"wide":{"width":3840,"base":40.01,"ratio":2}}`,
    `{"wide":{"width":3840,"base":40,"ratio":2.001}}`,
    `{"steps":{"h1":9}}`,
    `{"minimum":5.99}`,
    `{"rhythm":{"grid_unit":1}}`,
  ] {
    expect decode(codec.base64(text)) is none
  }
}
