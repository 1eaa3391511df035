import test_tabs { open_blank_tab, open_tab }
import ../rules/examples { largest, plain, smallest }
import ../views/driving { EvenFonts, enter, open_with }
import ./fonts { Fonts }

with test_tabs, Fonts = EvenFonts {}

fn link_to(text: Str) -> Text { "/#design={codec.base64(text)}" }

test "a link brings the design to someone else, and their later work outlasts a reload" {
  tab = open_with(plain)
  tab.click("Copy link")
  link = tab.copied() else ""
  friend = open_tab("/#{link.cut('#').1 else ""}", browser: "friend")
  expect friend.stored(:local, "design") == json.encode(plain)
  enter(friend, "Wide base", "21")
  friend.reload()
  expect friend.value("Wide base") == "21" and not friend.is_visible("Open it")
}

test "a link asks before it replaces someone's own design" {
  (answer, minimum) = each(("Open it", "15"), ("Keep mine", "12"))
  tab = open_with(plain)
  tab.visit(link_to(`{"minimum":15}`))
  tab.click(answer)
  expect tab.value("Minimum size") == minimum
}

test "a link that's cut short or breaks a rule is refused" {
  text = each(
    `{"minimum":1`,
    `{"steps":{"h1":0}}`,
    `{"narrow":{"width":320,"base":16,"ratio":0.9}}`,
    `{"narrow":{"width":1440,"base":16,"ratio":1.2}}`,
  )
  tab = open_with(plain)
  tab.visit(link_to(text))
  expect tab.is_visible("That link is damaged, so your design hasn’t changed.")
  expect tab.stored(:local, "design") == json.encode(plain)
}

test "a link can hold the largest and the smallest designs, and nothing past them" {
  for extreme in [largest, smallest] {
    expect decode(codec.base64(json.encode(extreme))) == extreme
  }

  for text in [
    `{"wide":{"width":3841,"base":40,"ratio":2}}`,
    `{"wide":{"width":3840,"base":40.01,"ratio":2}}`,
    `{"wide":{"width":3840,"base":40,"ratio":2.001}}`,
    `{"steps":{"h1":9}}`,
    `{"minimum":5.99}`,
    `{"largest_h1":19.99}`,
    `{"largest_h1":400.01}`,
    `{"largest_h1":62.555}`,
    `{"limits":{"heading_lines":0}}`,
    `{"limits":{"heading_lines":11}}`,
    `{"rhythm":{"grid_unit":1}}`,
  ] {
    expect decode(codec.base64(text)) is none
  }
}

test "Heading lines outlasts a reload, and a link carries it" {
  tab = open_with(plain)
  enter(tab, "Heading lines", "2")
  tab.reload()
  expect tab.value("Heading lines") == "2"
  tab.click("Copy link")
  link = tab.copied() else ""
  expect open_tab("/#{link.cut('#').1 else ""}", browser: "friend").value("Heading lines") == "2"
}

test "a design from before Heading lines opens whole, with 4" {
  earlier = `{"narrow":{"width":320,"base":18,"ratio":1.1},`
    + `"wide":{"width":1440,"base":22,"ratio":1.25},`
    + `"steps":{"h1":6,"h2":4,"h3":3,"h4":2,"h5":1,"h6":0,"body":0,"caption":-1},"minimum":13,`
    + `"rhythm":{"body_leading":1.5,"heading_leading":1.15,"above_heading":1.25,`
    + `"below_heading":0.5,"below_paragraph":1,"has_grid":true,"grid_unit":4},`
    + `"heading_face":"grotesque","body_face":"book","widest_column":660,"margin":20,`
    + `"limits":{"contrast":12,"headings":5,"longest_line":70,"shortest_line":35}}`
  is_linked = each(false, true)
  tab = open_blank_tab()
  if not is_linked { tab.store(:local, "design", earlier) }
  tab.visit(if is_linked { link_to(earlier) } else { "/" })
  fields = [
    "Narrow base", "H1 step", "Heading gap", "Levels compared", "Heading lines", "Longest line",
  ]
  expect fields.map(field => tab.value(field)) == ["18", "6", "12", "5", "4", "70"]
}

test "Largest H1 outlasts a reload, and a link carries it" {
  tab = open_with(plain)
  enter(tab, "Largest H1", "62")
  tab.reload()
  expect tab.value("Largest H1") == "62"
  tab.click("Copy link")
  link = tab.copied() else ""
  expect open_tab("/#{link.cut('#').1 else ""}", browser: "friend").value("Largest H1") == "62"
}

test "a design from before Largest H1 opens whole, with no limit" {
  earlier = `{"narrow":{"width":320,"base":18,"ratio":1.1},`
    + `"wide":{"width":1440,"base":22,"ratio":1.25},`
    + `"steps":{"h1":5,"h2":4,"h3":3,"h4":2,"h5":1,"h6":0,"body":0,"caption":-1},"minimum":14,`
    + `"rhythm":{"body_leading":1.5,"heading_leading":1.15,"above_heading":1.25,`
    + `"below_heading":0.5,"below_paragraph":1,"has_grid":true,"grid_unit":4},`
    + `"heading_face":"grotesque","body_face":"book","widest_column":660,"margin":20,`
    + `"limits":{"contrast":15,"headings":4,"heading_lines":3,"longest_line":80,`
    + `"shortest_line":30}}`
  is_linked = each(false, true)
  tab = open_blank_tab()
  tab.store(:local, "design", if is_linked { `{"largest_h1":62}` } else { earlier })
  tab.visit(if is_linked { link_to(earlier) } else { "/" })
  if is_linked { tab.click("Open it") }
  fields = ["Narrow base", "Minimum size", "Largest H1", "Heading lines"]
  expect fields.map(field => tab.value(field)) == ["18", "14", "", "3"]
}
