// Numbers and nests the items of the lists that are being written as Markdown.

pub data Numbering { next: Int, step: Int }

pub type ListWriter {
  // The lists that hold the next block, from the outermost. A bulleted one has no numbering.
  lists: List<Numbering?> = [],
  // How many of those have had an item written, in which a later block can be nested.
  open_items: Int = 0,
  // An item's number waits here for the first block in it.
  pub readonly waiting: List<Int> = [],
}

const indent = "  "

pub fn ListWriter.new() -> ListWriter { ListWriter {} }

pub fn ListWriter.begin_list(edit self, numbering: Numbering?) { @lists.push(numbering) }

pub fn ListWriter.end_list(edit self) { _ = @lists.pop() }

pub fn ListWriter.is_numbered(self) -> Bool { @lists.last() is some(some(_)) }

// An item may have a number of its own, and then the list counts on from that.
pub fn ListWriter.begin_numbered_item(edit self, own_number: Int?) {
  edit numbering = @lists[@lists.size - 1] else panic("the item is in a numbered list")
  number = own_number else numbering.next
  numbering.next = number + numbering.step
  @waiting.push(number)
}

// An empty item's number isn't passed on.
pub fn ListWriter.end_numbered_item(edit self) { _ = @waiting.pop() }

// Returns the indent that keeps the next block in its lists, and that block takes any waiting
// numbers. If it's an item, each list that has no item yet to nest it in gets an empty one.
pub fn ListWriter.place(edit self, is_item: Bool, edit blocks: List<Text>) -> Text {
  @waiting.clear()
  if not is_item {
    @open_items = min(@open_items, @lists.size)
    return indent.repeat(@open_items)
  }

  depth = max(@lists.size - 1, 0)
  for level in @open_items..depth { blocks.push("{indent.repeat(level)}- ") }
  @open_items = depth + 1
  indent.repeat(depth)
}
