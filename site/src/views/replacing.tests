// Replacing the whole article, in the editor or outside it, and getting it back.
import json { Json }
import random
import test_tabs { BrowserTab, wait }
import ../rules/examples { plain }
import ../state/fonts { Fonts }
import ../state/manuscript
import ./driving { EvenFonts, open_fresh, open_with, paste_anywhere, sample_title, set_as }

with test_tabs, Fonts = EvenFonts {}

const editor = "Your article"
const draft = "# My draft\n\nMy words."

fn open_draft() -> BrowserTab {
  tab = open_with(plain)
  tab.click("Article")
  tab.type(editor, draft)
  tab
}

fn press_all(tab: BrowserTab, keys: Str) {
  for key in keys.words() { tab.press_in(editor, key) }
}

// Goes all the way round, and so back to the article that was showing.
fn earlier_articles(tab: BrowserTab) -> List<Text> {
  var found = List<Text>()
  showing = tab.value(editor)
  while tab.is_enabled("Earlier article") {
    tab.click("Earlier article")
    if tab.value(editor) == showing or found.has(tab.value(editor)) { break }
    found.push(tab.value(editor))
  }

  found
}

test "a paste anywhere replaces the article, which can be brought back even after a second paste" {
  tab = open_with(plain)
  tab.click("Table")
  for _ in 0..2 { paste_anywhere(tab, "Tides\r\nThey rise.") }
  expect set_as(tab, "h1") == ["Tides"]
  tab.click("Bring it back")
  expect set_as(tab, "h1") == [sample_title]
}

test "an article outlasts two stray pastes, their notice and a reload" {
  tab = open_with(plain)
  tab.click("Article")
  tab.type(editor, "# Mine")
  for stray in ["16", "1.25"] { paste_anywhere(tab, stray) }
  wait(1m)
  tab.reload()
  tab.click("Article")
  for _ in 0..2 { tab.click("Earlier article") }
  expect tab.value(editor) == "# Mine"
}

test "Earlier article goes back from the latest, and comes round again" {
  tab = open_fresh()
  for text in ["# A", "# B", "# C"] { paste_anywhere(tab, text) }
  tab.click("Article")
  for expected in ["# B", "# A", manuscript.sample, "# C", "# B"] {
    tab.click("Earlier article")
    expect tab.value(editor) == expected
  }
}

type Move = paste | paste_over | add_words | clear | use_sample | bring_back | earlier | reload

// This runs in Chromium, where one long run costs much less than many short ones.
test "whatever replaced an article, it can be had again" {
  set_time_limit(120s)
  var dice = random.new(1)
  moves = List.filled_by(70, _ => Move.all[dice.below(Move.all.size)])
  tab = open_with(plain)
  tab.click("Article")
  var made = Set.of([tab.value(editor)])
  for i, move in moves {
    before = tab.value(editor)
    match move {
      :paste => paste_anywhere(tab, "Pasted {i}")
      :paste_over => {
        tab.press_in(editor, "ctrl+a")
        tab.paste(editor, "Page {i}", html: "<h1>Page {i}</h1>")
      }
      :add_words => {
        tab.paste(editor, "Added {i}")
        _ = made.swap_remove(before)
      }
      :clear => press_if_offered(tab, "Clear")
      :use_sample => press_if_offered(tab, "Use the sample")
      :bring_back => press_if_offered(tab, "Bring it back")
      :earlier => press_if_offered(tab, "Earlier article")
      :reload => tab.reload()
    }

    if move is :paste | :reload { tab.click("Article") }
    made.add(tab.value(editor))
  }

  var found = Set<Text>()
  for _ in 0..made.size {
    found.add(tab.value(editor))
    press_if_offered(tab, "Earlier article")
  }

  for text in made { expect text.is_empty() or found.has(text) }
}

fn press_if_offered(tab: BrowserTab, button: Str) {
  if tab.count(button) == 1 and tab.is_enabled(button) { tab.click(button) }
}

test "a paste from a web page over the whole article can be undone" {
  tab = open_with(plain)
  tab.click("Article")
  tab.type(editor, "# Mine")
  for (html, markdown) in [("<h2>Next</h2>", "## Next\n\n"), ("<code>Next</code>", "`Next`")] {
    tab.press_in(editor, "ctrl+a")
    tab.paste(editor, "Next", html: html)
    expect tab.value(editor) == markdown
    tab.click("Undo the paste")
    expect tab.value(editor) == "# Mine"
  }

  tab.reload()
  expect set_as(tab, "h1") == ["Mine"]
}

test "a draft that's pasted over comes back, and so does what was pasted" {
  tab = open_draft()
  press_all(tab, "ctrl+a")
  tab.paste(editor, "# Other")
  tab.click("Preview")
  tab.click("Article")
  expect tab.is_enabled("Earlier article")
  tab.click("Earlier article")
  expect tab.value(editor) == draft and earlier_articles(tab).has("# Other")
}

test "a draft comes back after plain paragraphs, a letter, a cut or Backspace took all of it" {
  set_time_limit(120s)
  tab = open_draft()
  for way in ["page", "x", "ctrl+x", "backspace"] {
    press_all(tab, "ctrl+a")
    if way == "page" {
      tab.paste(
        editor,
        "Their words.\n\nMore words.",
        html: "<p>Their words.</p><p>More words.</p>",
      )
    } else {
      press_all(tab, way)
    }

    expect not tab.value(editor).contains("draft")
    tab.click("Preview")
    tab.click("Article")
    expect tab.is_enabled("Earlier article")
    tab.click("Earlier article")
    expect tab.value(editor) == draft
  }
}

test "a paste over a word adds no earlier article, and Ctrl+Z undoes a paste over them all" {
  set_time_limit(120s)
  tab = open_draft()
  noted = earlier_articles(tab)
  press_all(tab, "ctrl+end left ctrl+shift+left")
  tab.paste(editor, "notes")
  expect tab.value(editor) == "# My draft\n\nMy notes." and earlier_articles(tab) == noted
  press_all(tab, "ctrl+a")
  tab.paste(editor, "# Other")
  tab.press("ctrl+z")
  expect tab.value(editor) == "# My draft\n\nMy notes."
  expect earlier_articles(tab) == ["# Other"] + noted
}

data Kept is Json { articles: List<Text> }

// Pressing Earlier article would change the editor, so this reads what it goes through.
fn kept(tab: BrowserTab) -> List<Text> {
  json.decode<Kept>(tab.stored(:session, "earlier_articles") else return []).articles
}

// The drafts end with a blank line, which a selection may leave out.
table Reach | keys: Str                            | is_whole: Bool {
  whole     | "ctrl+a"                             | true
  all_words | "ctrl+end left left ctrl+shift+home" | true
  first     | "ctrl+home shift+end"                | false
  last      | "ctrl+end left left left ctrl+shift+left shift+left" | false
  caret     | "ctrl+home right"                    | false
}

test "an edit that takes all of the article keeps it, even through Undo and Redo, and no other does" {
  set_time_limit(240s)
  var round = 0
  tab = open_draft()
  for reach in Reach.all {
    for edit_key in ["paste", "x", "enter", "ctrl+x", "backspace", "delete"] {
      round += 1
      mine = "# Draft {round}\n\nIts words.\n\n"
      press_all(tab, "ctrl+a")
      tab.paste(editor, mine)
      before = kept(tab)
      press_all(tab, reach.keys)
      if edit_key == "paste" { tab.paste(editor, "Pasted {round}") } else { tab.press(edit_key) }
      edited = tab.value(editor)
      for key in ["shift", "ctrl+z", "ctrl+shift+z"] {
        tab.press(key)
        if reach.is_whole {
          reachable = kept(tab) + [tab.value(editor)]
          expect (before + [mine, edited]).all(it => it.is_blank() or reachable.has(it))
          expect Set.of(kept(tab)).size == kept(tab).size and not kept(tab).any(it => it.is_blank())
        } else {
          expect kept(tab) == before
        }

        // Cutting nothing leaves nothing to undo.
        if edited == mine { break }
      }
    }
  }
}

test "an article that one key takes away is kept, unless it was down to its last letter" {
  set_time_limit(120s)
  tab = open_draft()
  for (word, keys, is_kept) in [
    ("one", "ctrl+z", true),
    ("two", "ctrl+backspace", true),
    ("six", "backspace backspace backspace", false),
  ] {
    tab.click("Clear")
    before = kept(tab)
    tab.paste(editor, word)
    press_all(tab, keys)
    expect tab.value(editor).is_empty()
    expect kept(tab) == if is_kept { before + ["{word}"] } else { before }
    tab.paste(editor, draft)
  }
}

test "Ctrl+Z after a web page is pasted into an emptied editor doesn't join the two articles" {
  tab = open_draft()
  press_all(tab, "ctrl+a backspace")
  tab.paste(editor, "Other\nTheir words.", html: "<h1>Other</h1><p>Their words.</p>")
  for _ in 0..3 {
    tab.press("ctrl+z")
    expect tab.value(editor) == "# Other\n\nTheir words.\n\n" and tab.is_focused(editor)
  }

  tab.click("Undo the paste")
  expect tab.value(editor).is_empty() and tab.is_focused(editor)
  expect earlier_articles(tab).has(draft)
}

test "Ctrl+Z after Use the sample doesn't give the sample twice" {
  tab = open_with(plain)
  tab.click("Article")
  sample = tab.value(editor)
  press_all(tab, "ctrl+a backspace")
  tab.click("Use the sample")
  press_all(tab, "ctrl+z")
  expect tab.value(editor) == sample
}

// The ways that the article changes without the browser editing it.
type Swap = page | phrase | clear | sample | earlier | notice | other_tab

test "whatever changed the article, Undo and Redo only give texts that the editor has had" {
  set_time_limit(240s)
  tab = open_draft()
  var had = Set.of([tab.value(editor)])
  for swap in Swap.all {
    for edits in ["ctrl+a backspace", "ctrl+end x backspace backspace"] {
      press_all(tab, "ctrl+a")
      tab.paste(editor, "Before {swap.name}")
      for key in "shift {edits}".words() {
        tab.press(key)
        had.add(tab.value(editor))
      }

      match swap {
        :page => tab.paste(editor, "Page", html: "<h1>Page</h1>")
        :phrase => tab.paste(editor, "code", html: "<code>code</code>")
        :clear => if tab.is_enabled("Clear") { tab.click("Clear") }
        :sample => tab.click("Use the sample")
        :earlier => tab.click("Earlier article")
        :notice => {
          tab.click("Use the sample")
          had.add(tab.value(editor))
          tab.click("Bring it back")
        }
        :other_tab => tab.store(:local, "article", json.encode("Theirs, after {edits}"))
      }

      for key in "shift ctrl+z ctrl+z ctrl+shift+z y ctrl+z ctrl+z ctrl+shift+z".words() {
        press_all(tab, key)
        if key.ends_with("z") { expect had.has(tab.value(editor)) }
        had.add(tab.value(editor))
      }
    }
  }
}

test "the editor keeps the focus when another tab changes the article, but doesn't take it" {
  tab = open_draft()
  for target in [editor, "Narrow base"] {
    tab.focus(target)
    tab.store(:local, "article", json.encode("Theirs, at {target}"))
    expect tab.value(editor) == "Theirs, at {target}" and tab.is_focused(target)
  }
}

test "a phrase with a no-break space is an ordinary edit, unless it takes all of the article" {
  tab = open_draft()
  before = kept(tab)
  press_all(tab, "ctrl+end left ctrl+shift+left")
  tab.paste(editor, "10 km", html: "<span>10&nbsp;km</span>")
  expect tab.value(editor) == "# My draft\n\nMy 10\u{a0}km." and kept(tab) == before
  tab.press("ctrl+z")
  expect tab.value(editor) == draft
  press_all(tab, "ctrl+a")
  tab.paste(editor, "10 km", html: "<span>10&nbsp;km</span>")
  expect tab.value(editor) == "10\u{a0}km" and earlier_articles(tab).has(draft)
}
