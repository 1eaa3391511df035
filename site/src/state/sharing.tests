import test_tabs { BrowserTab, open_blank_tab, open_tab }
import ../rules/examples { largest, plain, smallest }
import ../views/driving { EvenFonts, enter, open_with }
import ./fonts { Fonts }

with test_tabs, Fonts = EvenFonts {}

fn link_to(text: Str) -> Text { "/#design={codec.base64(text)}" }

// Copies the link, and opens it in someone else's browser.
fn send_link(tab: BrowserTab) -> BrowserTab {
  tab.click("Copy link")
  link = tab.copied() else ""
  open_tab("/#{link.cut('#').1 else ""}", browser: "friend")
}

test "a link brings the design to someone else, and their later work outlasts a reload" {
  friend = send_link(open_with(plain))
  expect friend.stored(:local, "design") == json.encode(plain)
  enter(friend, "Wide base", "21")
  friend.reload()
  expect friend.value("Wide base") == "21" and not friend.is_visible("Open it")
}

test "a link asks before it replaces someone's own design" {
  (answer, minimum) = each(("Open it", "15"), ("Keep mine", "12"))
  tab = open_with(plain)
  tab.visit(link_to(`{"minimum":15}`))
  tab.click(answer)
  expect tab.value("Minimum size") == minimum
}

test "a link that's cut short or breaks a rule is refused" {
  text = each(
    `{"minimum":1`,
    `{"steps":{"h1":0}}`,
    `{"narrow":{"width":320,"base":16,"ratio":0.9}}`,
    `{"narrow":{"width":1440,"base":16,"ratio":1.2}}`,
  )
  tab = open_with(plain)
  tab.visit(link_to(text))
  expect tab.is_visible("That link is damaged, so your design hasn’t changed.")
  expect tab.stored(:local, "design") == json.encode(plain)
}

test "a link can hold the largest and the smallest designs, and nothing past them" {
  for extreme in [largest, smallest] {
    expect decode(codec.base64(json.encode(extreme))) == extreme
  }

  for text in [
    `{"wide":{"width":3841,"base":40,"ratio":2}}`,
    `{"wide":{"width":3840,"base":40.01,"ratio":2}}`,
    `{"wide":{"width":3840,"base":40,"ratio":2.001}}`,
    `{"steps":{"h1":9}}`,
    `{"minimum":5.99}`,
    `{"largest_h1":19.99}`,
    `{"largest_h1":400.01}`,
    `{"largest_h1":62.555}`,
    `{"limits":{"heading_lines":0}}`,
    `{"limits":{"heading_lines":11}}`,
    `{"rhythm":{"grid_unit":1}}`,
  ] {
    expect decode(codec.base64(text)) is none
  }
}

test "Heading lines and Largest H1 outlast a reload, and a link carries them" {
  (field, value) = each(("Heading lines", "2"), ("Largest H1", "62"))
  tab = open_with(plain)
  enter(tab, field, value)
  tab.reload()
  expect tab.value(field) == value and send_link(tab).value(field) == value
}

// These are as earlier versions of the page wrote them.
const before_heading_lines = `{"narrow":{"width":320,"base":18,"ratio":1.1},`
  + `"wide":{"width":1440,"base":22,"ratio":1.25},`
  + `"steps":{"h1":6,"h2":4,"h3":3,"h4":2,"h5":1,"h6":0,"body":0,"caption":-1},"minimum":13,`
  + `"rhythm":{"body_leading":1.5,"heading_leading":1.15,"above_heading":1.25,`
  + `"below_heading":0.5,"below_paragraph":1,"has_grid":true,"grid_unit":4},`
  + `"heading_face":"grotesque","body_face":"book","widest_column":660,"margin":20,`
  + `"limits":{"contrast":12,"headings":5,"longest_line":70,"shortest_line":35}}`

const before_largest_h1 = `{"narrow":{"width":320,"base":18,"ratio":1.1},`
  + `"wide":{"width":1440,"base":22,"ratio":1.25},`
  + `"steps":{"h1":5,"h2":4,"h3":3,"h4":2,"h5":1,"h6":0,"body":0,"caption":-1},"minimum":14,`
  + `"rhythm":{"body_leading":1.5,"heading_leading":1.15,"above_heading":1.25,`
  + `"below_heading":0.5,"below_paragraph":1,"has_grid":true,"grid_unit":4},`
  + `"heading_face":"grotesque","body_face":"book","widest_column":660,"margin":20,`
  + `"limits":{"contrast":15,"headings":4,"heading_lines":3,"longest_line":80,`
  + `"shortest_line":30}}`

type Source = storage | link | link_over_own_design

test "an older design opens whole, with Heading lines at 4 and no Largest H1 if it has none" {
  fields = [
    "Narrow base", "H1 step", "Minimum size", "Largest H1", "Heading gap", "Levels compared",
    "Heading lines", "Longest line",
  ]
  (earlier, values) = each(
    (before_heading_lines, ["18", "6", "13", "", "12", "5", "4", "70"]),
    (before_largest_h1, ["18", "5", "14", "", "15", "4", "3", "80"]),
  )
  tab = open_blank_tab()
  match each(Source.all) {
    :storage => {
      tab.store(:local, "design", earlier)
      tab.visit("/")
    }
    :link => tab.visit(link_to(earlier))
    :link_over_own_design => {
      tab.store(:local, "design", `{"largest_h1":62,"limits":{"heading_lines":2}}`)
      tab.visit(link_to(earlier))
      tab.click("Open it")
    }
  }

  expect fields.map(field => tab.value(field)) == values.map(value => Text(value))
}
