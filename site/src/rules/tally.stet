// What's counted in an article: its words, and the characters that give a line its length.
import ./block { Block }
import ./roles { Role }

// Says what an article was read as, such as "7 words: 1 × H1, 2 × Body".
pub fn contents(blocks: [Block]) -> Text {
  words = blocks.sum(block => block.text.words().list().size).with_noun("word", "words")
  counts = Role.all.filter_map(role => {
    count = blocks.count(block => block.role() == role)
    if count > 0 { "{count} × {role.label}" } else { none }
  })

  if counts.is_empty() { words } else { "{words}: {counts.join(", ")}" }
}

// Enough of the body text to find the width of its average character. Code has its own font.
pub fn sample_of_prose(blocks: [Block]) -> Text {
  prose = blocks
    .filter(block => block.role() == :body and block.kind is not :code)
    .map(block => block.text)
    .join(" ")
  if prose.is_blank() {
    return "An article with no paragraphs is measured by this sentence instead."
  }

  prose.first_bytes(8000)
}
