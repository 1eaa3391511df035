// Where a pasted page's words are drawn apart, though its text has no space between them. A style
// can part an element's words from its neighbors', but it never begins another block.
import browser
import ./page_styles

pub type Parting {
  join: Join = :joined,
  // Whether what holds the next text is a flex row or a grid.
  is_in_row: Bool = false,
  texts_passed: Int = 0,
}

// How the next text stands to the text before it. Nothing parts it at the start of an inline box.
type Join = joined | parted | box_start

// What `leave` needs to know of an element, and of how things stood outside it.
pub type Entered { is_apart: Bool = false, is_box: Bool = false, outside: Parting }

pub fn Parting.new() -> Parting { Parting {} }

// Returns whether a space has to go before this text.
pub fn Parting.pass_text(edit self) -> Bool {
  @texts_passed += 1
  replace(edit @join, :joined) == :parted
}

pub fn Parting.enter(edit self, element: ParsedElement) -> Entered {
  is_lifted = page_styles.is_lifted(element)
  if is_lifted and letters_in(element) <= longest_drop_cap { return Entered { outside: self } }
  display = page_styles.display_of(element)
  is_item = @is_in_row and display != :contents
  is_apart = is_lifted or is_item or display.is_block or is_set_off(element.tag)
  if is_apart { @part() }
  entered = Entered { is_apart, is_box: display.is_box, outside: self }
  if display != :contents { @is_in_row = display.is_row }
  if display.is_box and @join == :joined { @join = :box_start }
  entered
}

pub fn Parting.leave(edit self, entered: Entered) {
  Entered { is_apart, is_box, outside } = entered
  @is_in_row = outside.is_in_row
  has_text = @texts_passed > outside.texts_passed
  if is_box {
    @join = if has_text { :joined } else { outside.join }
  }

  // A box with no text is an icon or a spacer.
  if is_apart or (is_box and not has_text) { @part() }
}

fn Parting.part(edit self) {
  if @join == :joined { @join = :parted }
}

// A browser draws these between words, or with room round them.
fn is_set_off(tag: Str) -> Bool { tag is "img" | "svg" | "button" | "option" | "dialog" }

// A drop cap may have a quotation mark before its letter.
const longest_drop_cap = 2

fn letters_in(element: ParsedElement) -> Int {
  element.children.sum(node => match node {
    :text(text) => text.trim().char_count()
    :element(child) => letters_in(child)
  })
}
