import ./examples { Token, code_of }

fn outline(source: Str) -> List<Text> {
  parse(source).map(block => "{block.role().label}: {block.text}")
}

expect parse("").is_empty() and parse(" \n\n---\n").is_empty()

test "Markdown's marks say what each block is" {
  expect parse("# One\r\n###### Six\n- a\n2. b\n> c\n> d\n![A *map*](map.png)\nCaption: e") == [
    Block { kind: :heading(:h1), text: "One" },
    Block { kind: :heading(:h6), text: "Six" },
    Block { kind: :item("•"), text: "a" },
    Block { kind: :item("2."), text: "b" },
    Block { kind: :quote, text: "c d" },
    Block { kind: :figure, text: "A map" },
    Block { kind: :figure, text: "e" },
  ]
}

test "an underlined line is a heading" {
  expect outline("Tides\n=====\n\nWhy\n---\nThe moon.\n\n### More")
    == ["H1: Tides", "H2: Why", "Body: The moon.", "H3: More"]
}

test "underlining a heading is the same as marking it, whatever follows" (tokens: List<Token>) {
  rest = "Words\n\n{code_of(tokens)}"
  for (mark, underline) in [("#", "==="), ("##", "-----")] {
    for before in ["", "Top\n\n", "### Top\n"] {
      expect parse("{before}Tides\n{underline}\n### A\n{rest}")
        == parse("{before}{mark} Tides\n### A\n{rest}")
    }
  }
}

test "a rule under an item, a longer paragraph or front matter makes no heading" {
  above = each("- a", "a\nb", "a\n", "---\ndate: a")
  expect parse("{above}\n---\n### A").count(block => block.role().is_heading()) == 1
}

test "links and pictures leave their words, and those round them" {
  expect outline("# A\n\n![Map](map.png) It leaves at nine (or so)\n\nSee [Mull](/Mull_(island)).")
    == ["H1: A", "Body: Map It leaves at nine (or so)", "Body: See Mull."]
}

table Inline | typed: Str             | shown: Str {
  aside      | "(so)"                 | "(so)"
  note       | "[1]"                  | "[1]"
  link       | "[a](b)"               | "a"
  bracketed  | "[a [1]](b_(c) \"d\")" | "a [1]"
  picture    | "![é](b(1).png)"       | "é"
  badge      | "[![a](b)](c)"         | "a"
}

test "any run of links, pictures and brackets shows just its words" (
  first: Inline,
  rest: List<Inline>,
) {
  pieces = [first] + rest
  kind: Kind = if pieces == [:picture] { :figure } else { :paragraph }
  expect parse("# A\n{pieces.map(it => it.typed).join(" ")}")[1..]
    == [Block { kind, text: pieces.map(it => it.shown).join(" ") }]
}

test "a paragraph of Markdown runs on to the next blank line" {
  expect outline("# Title\nIt ended in\n1984. Then\n\n#hashtag")
    == ["H1: Title", "Body: It ended in 1984. Then", "Body: #hashtag"]
}

test "in plain text, a short line with no full stop is a heading" {
  expect outline("Tides\nThey rise.\nThey fall.\nWhy?\nIt's the moon.")
    == ["H1: Tides", "Body: They rise.", "Body: They fall.", "H2: Why?", "Body: It's the moon."]
}

test "a document's bullets are items, though a tab follows them" {
  expect outline("Shopping\n•\tMilk\n•\tBrown eggs")
    == ["H1: Shopping", "Body: Milk", "Body: Brown eggs"]
}

test "any mark means the same before a tab as before a space" {
  mark = each("#", "######", "-", "*", "+", "•", "7.", ">", "Caption:")
  expect parse("Top.\n\n{mark}\tLow tide") == parse("Top.\n\n{mark} Low tide")
}

test "a short sentence isn't a heading in any language, though a question is" {
  for line in [
    "「おはよう」", "行こう！", "（笑）", "यह वाक्य है।", "یہ جملہ ہے۔", "« Oui. »", "„Ja.“",
    "'Yes.'",
  ] {
    expect outline(line) == ["Body: {line}"]
  }

  for line in ["潮の話", "なぜ？", "لماذا؟"] { expect outline(line) == ["H1: {line}"] }
}

test "plain text that was wrapped is joined again" {
  first = "The ferry leaves at nine in the morning, and by noon it has reached"
  expect outline("{first}\nMull, where it\nwaits.") == ["Body: {first} Mull, where it waits."]
}

test "any text can be read" (source: Text) { expect parse(source).size <= source.lines().size }

// Random text seldom has any of Markdown's marks.
test "any jumble of marks can be read" (tokens: List<Token>) {
  source = code_of(tokens)
  expect parse(source).size <= source.lines().size
}

test "whatever is fenced is one block of body text, as typed" (tokens: List<Token>) {
  code = "{code_of(tokens)};"
  for fence in ["`", "~"].map(mark => mark.repeat(code.size + 2)) {
    for (holder, margin) in [("Do.", ""), ("- Do.", "  "), ("10. Do.", "    "), ("> Do.", "> ")] {
      open = "# Setup\n{holder}" + "\n{fence}sh\n{code}".replace("\n", "\n{margin}")
      expected: List<Text> = ["H1: Setup", "Body: Do.", "Body: {code}"]
      expect outline(open) == expected
      expect outline("{open}\n{margin}{fence}\nDone.") == expected + ["Body: Done."]
    }
  }
}

test "whatever is indented as code is one block of body text, as typed" (tokens: List<Token>) {
  code = "# a{code_of(tokens)};"
  for (holder, margin) in [
    ("Do.", "    "), ("Do.", "\t"), ("- Do.", "      "), ("> Do.", ">     "),
  ] {
    source = "# Setup\n{holder}\n" + "\n{code}".replace("\n", "\n{margin}") + "\n\nDone."
    expect outline(source) == ["H1: Setup", "Body: Do.", "Body: {code}", "Body: Done."]
  }
}

test "only a bare fence of the same marks, and at least as many, closes a block" {
  code = "```\n~~~~\n````sh\n    ````"
  expect parse("````md\r\n{code}\r\n `````\r\n- a")
    == [Block { kind: :code, text: code }, Block { kind: :item("•"), text: "a" }]
}

test "an empty block shows nothing, and an ornament opens none" {
  expect outline("# A\n```sh\n\n```\n~~~ b ~~~\n## C\n```") == ["H1: A", "Body: ~~~ b ~~~", "H2: C"]
}

test "a comment in code doesn't stop plain text's headings from being guessed" {
  expect outline("Setup\n- ```\n  # install it\n  ```\nNext\n\n    # run it")
    == ["H1: Setup", "Body: # install it", "H2: Next", "Body: # run it"]
}

test "an indent isn't code in a list, a paragraph, plain text or a wholly indented article" {
  for source in [
    "# A\n1. b\n\n    - c\n\n\t\t- d\n\n    e",
    "# A\nb\n    c",
    "    Tides\n\n\tThey rise.\n\nThey fall.",
    "    # A\n\n    b",
  ] {
    expect parse(source).all(block => block.kind is not :code)
  }
}

test "inline code keeps its characters, and isn't taken for a heading" {
  expect outline("Call `__init__` with `*args`.\n\n`npm i`")
    == ["Body: Call __init__ with *args.", "Body: npm i"]
}

test "a blog post's front matter isn't shown, but its title stands in for a missing H1" {
  post = "---\ntitle: \"Hi there\"\ntags:\n  - type\n---\n\nWords.\n\n## Next"
  expect outline(post) == ["H1: Hi there", "Body: Words.", "H2: Next"]
  expect outline("{post}\n\n# Title") == ["Body: Words.", "H2: Next", "H1: Title"]
}

test "whatever front matter holds, what follows is read as it would be under a heading" (
  settings: List<Token>,
  tokens: List<Token>,
) {
  held = code_of(settings.filter(token => token != :rule))
  rest = "{code_of(tokens)}\n\nWhy\n---\n\nNo full stop\n\n    code"
  expected = parse("###### A\n{rest}")[1..]
  expect parse("---\ndate: {held}\n---\n{rest}") == expected

  has_h1 = expected.any(block => block.role() == :h1)
  title: List<Block> = if has_h1 { [] } else { [Block { kind: :heading(:h1), text: "Tides" }] }
  expect parse("--- \r\nsub-título: {held}\ntitle: Tides\r\n---\t\n{rest}") == title + expected
}

test "a title loses only the quotation marks that enclose it" {
  for (typed, shown) in [
    ("'Hi'", "Hi"), ("“Hi”", "Hi"), (`"Hi" there`, `"Hi" there`), (`"'Hi'"`, "'Hi'"), (`"`, `"`),
    ("Mull: a guide", "Mull: a guide"), (">-\n  Hi\n  there", "Hi there"), ("\n  'Hi'", "Hi"),
  ] {
    expect outline("---\ntitle: {typed}\ndate: 1\n---") == ["H1: {shown}"]
  }
}

test "an empty title, another setting's or one over an underlined H1 isn't shown" {
  settings = each("title:", "title: ''", "subtitle: a", "image:\n  title: a", "a: |\n  ---\n  b")
  expect outline("---\n{settings}\n---\nWords") == ["Body: Words"]
  expect outline("---\ntitle: a\n---\nTides\n===") == ["H1: Tides"]
}

test "words between rules are shown, unless they're all that front matter is" {
  source = each(
    "---\nTwo words: kept.\n---",
    "---\n\nNote: kept.\n---",
    "---\n: kept.\n---",
    "---\nNote: kept.",
    "---\nNote: kept.\n----",
    "----\nNote: kept.\n---",
    "A.\n---\nNote: kept.\n---",
  )
  expect parse(source).any(block => block.text.ends_with(": kept."))
}

expect outline("## Next ##\n\n## Why C#") == ["H2: Next", "H2: Why C#"]

test "closing a heading changes nothing, and no other #s go" {
  words = each("Next", "C#", "#1", "a # b", "`a #`")
  shown = words.replace("`", "")
  for level in 1..=6 {
    for closing in ["", " #", "\t##", "   #######  "] {
      expect outline("{"#".repeat(level)} {words}{closing}") == ["H{level}: {shown}"]
    }
  }

  for mark in ["", "- ", "> "] {
    expect outline("# A\n{mark}{words} #")[1] == "Body: {shown} #"
  }
}

test "a number and a bracket mark an item" {
  expect parse("My Title\n\n1) Open it\n2) Run it")[1..]
    == [Block { kind: :item("1."), text: "Open it" }, Block { kind: :item("2."), text: "Run it" }]
}

test "a bracket after an item's number does all that a full stop does" (tokens: List<Token>) {
  for top in ["# Top", "Top"] {
    for (number, gap) in [(1, " "), (999, " "), (7, "\t"), (1984, "\t"), (-2, "\t")] {
      for rest in ["Go.\tNow\n\n     on", "```\n   # a\n   ```", "Go\n{code_of(tokens)}"] {
        expect parse("{top}\n\n{number}){gap}{rest}") == parse("{top}\n\n{number}.{gap}{rest}")
      }
    }
  }
}

expect outline("# A\n(It ended in\n1984) and\n1)so")
  == ["H1: A", "Body: (It ended in 1984) and 1)so"]

test "escapes and entities give their characters, once, and not in code" {
  typed = "It costs \\$5\\* &mdash; see C:\\Users and `\\*&amp;` &#169; &nope; &amp;lt;"
  expect outline("# Q&amp;A\n\n{typed}")
    == ["H1: Q&A", `Body: It costs $5* — see C:\Users and \*&amp; © &nope; &lt;`]
}

const punctuation = "!\"#$%&'()*+,-./:;<=>?@[\\]^_`\{|}~"

test "any words come through as they are, if their marks are escaped or given by number" (
  tokens: List<Token>,
) {
  for typed in [punctuation, "{code_of(tokens)}."] {
    words = typed.words().list().join(" ")
    var escaped = "", decimal = "", hex = ""
    for c in words.chars {
      escaped.add(if punctuation.contains("{c}") { "\\{c}" } else { "{c}" })
      decimal.add("&#{Int(c)};")
      hex.add("&#x{Int(c).hex(4)};")
    }

    for spelled in [escaped, decimal, hex] {
      expect outline("# {spelled}\n{spelled}\n- **{spelled}**\n\n[{spelled}](a)\n![{spelled}](a)")
        == ["H1", "Body", "Body", "Body", "Caption"].map(role => "{role}: {words}")
    }
  }
}

test "one escape is enough to stop a mark, and an escaped backslash stops none" {
  for (typed, shown) in [
    (`\[a](b)`, "[a](b)"), (`[a\](b)`, "[a](b)"), (`![a\](b)`, "![a](b)"), (`\![a](b)`, "!a"),
    (`[a](b\)c&amp;d)`, "a"), (`1\. a`, "1. a"), (`\&amp;`, "&amp;"), (`\\*a*`, `\a`),
    (`\\&lt;`, `\<`), ("\\` a `b`", "` a b"), ("\\\\`\\`", `\\`), (`\é \ \1 \`, `\é \ \1 \`),
  ] {
    expect outline("# A\n{typed}") == ["H1: A", "Body: {shown}"]
  }
}

test "nine names are read, and the numbers of printable characters" {
  expect outline("# &amp;&lt;&gt;&quot;&nbsp;&ndash;&mdash;&hellip;&copy;&#160;&#X1F30a;")
    == ["H1: &<>\"\u{a0}–—…©\u{a0}🌊"]
  for name in ["AMP", "apos", "", "#", "#x", "#+65", "#6a", "amp ", "#{"9".repeat(30)}"]
      + [0, 9, 10, 13, 127, 159, 0x2028, 0xd800, 0xffff, 0x110000, 0x100000041].map(n => "#{n}") {
    expect outline("# a&{name};&amp") == ["H1: a&{name};&amp"]
  }
}

test "a star with no partner stays" {
  expect outline("My Title\n\nFree delivery* on all orders.\n\n1) Open it\n2) Run it")
    == ["H1: My Title", "Body: Free delivery* on all orders.", "Body: Open it", "Body: Run it"]
}

// No mark here is a partner for one in another piece, so long as the lone ones lean the same way.
table Marked | typed: Str            | shown: Str        | leans: Int {
  italic     | "*a* _é_"             | "a é"             | 0
  bold       | "**a b**, __(c)__."   | "a b, (c)."       | 0
  both       | "***a** b* *c **d***" | "a b c d"         | 0
  mixed      | "(**_“a”_**)"         | "(“a”)"           | 0
  code       | "*`*`*"               | "*"               | 0
  cramped    | "**Note:**a **b**c"   | "Note:a bc"       | 0
  japanese   | "は**「潮」**ですね"  | "は「潮」ですね"  | 0
  required   | "(*) [_]"             | "(*) [_]"         | 0
  sums       | "2 * 3*4 _ 5"         | "2 * 3*4 _ 5"     | 0
  names      | "a_b_c имя_файла"     | "a_b_c имя_файла" | 0
  starred    | "**a* b**"            | "a* b"            | 1
  footnote   | "free*, “café*”"      | "free*, “café*”"  | 1
  trailing   | "a** b_ `c`_."        | "a** b_ c_."      | 1
  leading    | "*.txt (*a)"          | "*.txt (*a)"      | -1
  private    | "_a __b"              | "_a __b"          | -1
}

test "marks go in pairs, and any others stay" (pieces: List<Marked>) {
  // Those that could close emphasis come before any that could open it.
  ordered = pieces.filter(it => it.leans >= 0) + pieces.filter(it => it.leans <= 0)
  (typed, shown) = (ordered.map(it => " {it.typed}"), ordered.map(it => " {it.shown}"))
  expect outline("# A\nSo{typed.join("\nso")}") == ["H1: A", "Body: So{shown.join(" so")}"]
}

// These marks could as well close emphasis as open it, so they're tried alone.
expect outline("# “**_(a)_**” で*す*ね") == ["H1: “(a)” ですね"]

test "a partner is the same mark, in the same block" {
  expect outline("# *a\nb*\n- _c\n- d_\n\n*e f_ `g\n\n*h\ni*")
    == ["H1: *a", "Body: b*", "Body: _c", "Body: d_", "Body: *e f_ `g", "Body: h i"]
}

test "a footnote's star doesn't make a heading of a short sentence" {
  expect outline("Offers*\nIt's free.*") == ["H1: Offers*", "Body: It's free.*"]
}

fn depths(source: Str) -> List<Int> {
  parse(source).filter(block => block.kind is :item(_)).map(block => block.depth)
}

table Indent | typed: Str | columns: Int {
  flush      | ""         | 0
  one        | " "        | 1
  two        | "  "       | 2
  tab        | " \t"      | 4
  five       | "     "    | 5
  tabs       | "\t\t"     | 8
}

test "an item is nested in the nearest one above it that's indented less" (indents: List<Indent>) {
  var expected = List<Int>()
  for i, indent in indents {
    holder = indents[..i].find_last_where(above => above.columns < indent.columns)
    expected.push(if holder is some(at) { expected[at] + 1 } else { 0 })
  }

  for top in ["# Top\nSo:", "Top"] {
    for item in ["- a", "1. a", "2)\ta\nrun on"] {
      expect depths(top + indents.map(indent => "\n{indent.typed}{item}").join("")) == expected
    }
  }
}

test "a list goes on past what its items hold, and ends at anything else" {
  for held in ["", "  Words.", "  > Words.", "  ## Words", "  ```\nb\n  ```", "      code"] {
    expect depths("# A\n- a\n\n{held}\n\n  - b") == [0, 1]
  }

  for other in ["Words.", "> Words.", "## Words", "Words\n===", "```\nb\n```", "* * *"] {
    expect depths("# A\n- a\n\n{other}\n\n  - b") == [0, 0]
  }
}

expect depths("-\n  - ```\n    a\n    ```\n    1. ```\n       ```\n       - b") == [2, 3]
