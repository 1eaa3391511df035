fn cut(heading: Str) -> Text { split(heading).map(word => word.text).join("|") }

// A word keeps its punctuation, and ends at a space that isn't a no-break one.
test cut {
  ""                               => ""
  "“Hello, world!” (Again…)"       => "“Hello,|world!”|(Again…)"
  " a \t b\u{2009}c\u{3000}d "     => "a|b|c|d"
  "a\u{200b}b"                     => "a|b"
  "Getting\u{a0}Started"           => "Getting\u{a0}Started"
  "a\u{202f}b\u{2007}c"            => "a\u{202f}b\u{2007}c"
  "Input/Output in 3.5 isn't easy" => "Input/Output|in|3.5|isn't|easy"
}

test "a word ends after a hyphen or a dash, and the marks that close it" {
  expect cut("Self-Documenting Code") == "Self-|Documenting|Code"
  expect cut("COVID-19 in 2020–21") == "COVID-|19|in|2020–|21"
  expect cut("Wait—What - Now--Then") == "Wait—|What|-|Now-|-|Then"
  expect cut(`“Wait—” "Stop—" (Pre-) a-(b) c-"d"`) == `“Wait—”|"Stop—"|(Pre-)|a-|(b)|c-|"d"`
  expect cut("At -5 (-10)") == "At|-5|(-10)"
  expect cut("Wi\u{2011}Fi") == "Wi\u{2011}Fi"
}

test "each Chinese or Japanese character is a word, with its punctuation" {
  expect cut("流动字号") == "流|动|字|号"
  expect cut("用CSS写「标题」，好。") == "用|CSS|写|「标|题」，|好。"
  expect cut("ひらがなとコーヒー𠮷") == "ひ|ら|が|な|と|コ|ー|ヒ|ー|𠮷"
  expect cut("か\u{3099}き——く\u{a0}け") == "か\u{3099}|き——|く\u{a0}け"
}

test "a word runs on with its space, as a browser draws it" {
  expect split("a \t b-c\u{2003}d").map(word => word.run_on) == ["a ", "b-", "c\u{2003}", "d"]
  expect split("Rec\u{ad}om")
    == [Word { text: "Rec-", run_on: "Rec" }, Word { text: "om", run_on: "om" }]
}

type Piece = letter | digit | space | hyphen | dash | opening | closing | ideograph | glue

test "no character is lost or added" (pieces: List<Piece>) {
  heading = pieces.map(it => ["a", "1", " ", "-", "—", "(", "”", "字", "\u{a0}"][Int(it)]).join("")
  words = split(heading)
  expect words.map(word => word.run_on).join("").trim() == heading.words().list().join(" ")
  expect words.all(word => not word.text.is_empty() and word.text == word.run_on.trim())
}
