// Gathers words into blocks, and writes those as Markdown.
import ./block { Kind }
import ./code_blocks
import ./line_writer { LineWriter }
import ./list_writer { ListWriter, Numbering }

pub type BlockWriter {
  blocks: List<Text> = [],
  // These two are the kind and the words of the block that's being gathered.
  pub readonly kind: Kind = :paragraph,
  pub line: LineWriter = LineWriter(),
  lists: ListWriter = ListWriter(),
  // Whether there has been anything but plain paragraphs.
  pub readonly needs_marks: Bool = false,
}

pub fn BlockWriter.new() -> BlockWriter { BlockWriter {} }

pub fn BlockWriter.markdown(self) -> Text { @blocks.join("\n\n") }

// Ends the block that's being gathered, and begins one of this kind.
pub fn BlockWriter.begin_block(edit self, kind: Kind) {
  @end_block()
  @kind = kind
}

fn BlockWriter.end_block(edit self) {
  line = @line.finish(@kind, @lists.waiting) else return
  is_item = @kind is :item(_) or (@kind is :paragraph and not @lists.waiting.is_empty())
  margin = @lists.place(is_item, edit @blocks)
  @blocks.push(margin + line)
  if @kind is not :paragraph { @needs_marks = true }
}

pub fn BlockWriter.note_inline_code(edit self) { @needs_marks = true }

pub fn BlockWriter.add_code_block(edit self, code: Str) {
  @end_block()
  if code.is_blank() { return }
  numbers = line_writer.marks_of_items(@lists.waiting)
  margin = @lists.place(not @lists.waiting.is_empty(), edit @blocks)
  @blocks.push(code_blocks.fenced(code.trim_suffix("\n"), lead: margin + numbers))
  @needs_marks = true
}

pub fn BlockWriter.begin_list(edit self, numbering: Numbering?) {
  @end_block()
  @lists.begin_list(numbering)
}

pub fn BlockWriter.end_list(edit self) {
  @end_block()
  @lists.end_list()
}

pub fn BlockWriter.is_in_numbered_list(self) -> Bool { @lists.is_numbered() }

pub fn BlockWriter.begin_numbered_item(edit self, own_number: Int?) {
  @end_block()
  @lists.begin_numbered_item(own_number)
  @needs_marks = true
}

pub fn BlockWriter.end_numbered_item(edit self) {
  @end_block()
  @lists.end_numbered_item()
}
