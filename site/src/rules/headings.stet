// How much room an article's headings need.
import ./design { Design, Width }
import ./lines
import ./roles { Role }
import ./scale

must not panic

part proofs/headings

// A length as a multiple of the font's size. A browser can't hold a text as long as the limit.
pub type Ems = Decimal(6) where 0 <= it <= 1_000_000_000

// The column's width in millionths of a heading's size. The most is the widest column at 6 px.
pub type Room = Int where 0 <= it <= most_room

const most_room = 640_000_000

// `advance` is how far along the line the next word starts, after any space and kerning.
pub data Word { text: Text, width: Ems, advance: Ems }

// `block` is its place among the article's blocks.
pub data Heading { block: Int, role: Role, text: Text, words: List<Word> }

pub fn room_at(design: Design, role: Role, width: Width) -> Room {
  // A length is within the room just if, at this size, it's no wider than the column.
  spec column = lines.column_at(design, width) * 1_000_000_000_000
  claim every length: Int {
    (length <= result) == (length * scale.size_at(design, role, width).units <= column)
  }

  size = scale.size_at(design, role, width)
  lines.column_at(design, width) * 1_000_000_000_000 / size.units
}

// What it means to a reader that a heading fits.
pub spec fn Heading.fits_at(self, design: Design, width: Width) -> Bool {
  room = room_at(design, @role, width)
  pen_after(@words, room).line <= design.limits.heading_lines
    and every word in @words { word.width.units <= room }
}

// Whether no word is wider than the room, and it takes no more lines than the limit.
pub fn Heading.fits(self, room: Room, limit: Int) -> Bool {
  @words.all(word => word.width.units <= room) and @lines_in(room) <= limit
}

// The line that some words end on, and where on it the next one would start.
spec data Pen { line: Int, start: Int }

// A word stays on the line if it ends within the room. Only a later word is set after its space.
spec fn pen_after(words: [Word], room: Int) -> Pen {
  decreases words.size
  claim 1 <= result.line <= words.size + 1 and result.start >= 0

  word = words.last() else return Pen { line: 1, start: 0 }
  pen = pen_after(words[..words.size - 1], room)
  if pen.start + word.width.units <= room {
    Pen { line: pen.line, start: pen.start + word.advance.units }
  } else {
    Pen { line: pen.line + 1, start: word.advance.units }
  }
}

// This is what a browser draws so long as no word is wider than the room.
pub fn Heading.lines_in(self, room: Room) -> Int {
  claim result == pen_after(@words, room).line

  var count = 1, start = 0
  for i, word in @words {
    invariant Pen { line: count, start } == pen_after(@words[..i], room)

    if start + word.width.units > room { (count, start) = (count + 1, 0) }
    start += word.advance.units
  }

  count
}

// The least room in which every heading of this level fits, or more than there can be.
pub fn room_needed(all: [Heading], role: Role, limit: Int) -> Int {
  claim is_needed(result, all, role, limit)

  var needed = 0
  for heading in all {
    proof more_room_still_fits(heading, limit)
    if heading.role == role and needed <= most_room and not heading.fits(needed, limit) {
      needed = heading.least_room(limit)
    }
  }

  needed
}

spec fn is_needed(needed: Int, all: [Heading], role: Role, limit: Int) -> Bool {
  needed >= 0 and every room: Room {
    (room >= needed) == every heading in all { heading.role != role or heading.fits(room, limit) }
  }
}

fn Heading.least_room(self, limit: Int) -> Int {
  claim result >= 0 and every room: Room { (room >= result) == @fits(room, limit) }

  proof more_room_still_fits(self, limit)
  var low = 0, high = most_room + 1
  while low < high {
    invariant 0 <= low <= high <= most_room + 1

    middle = (low + high) / 2
    if @fits(middle, limit) { high = middle } else { low = middle + 1 }
  }

  low
}

// An article's headings. The room that each level needs is worked out once, for each value of
// Heading lines, so that trying a width takes no longer with many headings than with one.
pub type Headings { pub readonly all: List<Heading>, needed: List<List<Int>> }
  claim @needed.size == Role.all.size
  claim every role: Role {
    @needed[Int(role)].size == design.most_lines
      and every i in 0..design.most_lines { is_needed(@needed[Int(role)][i], @all, role, i + 1) }
  }

pub fn Headings.new(take all: List<Heading>) -> Headings {
  needed =
    Role.all.map(role => List.filled_by(design.most_lines, i => room_needed(all, role, i + 1)))
  Headings { all, needed }
}

// Whether all the headings of one level fit.
pub fn Headings.level_fits(self, design: Design, role: Role, width: Width) -> Bool {
  claim result == every heading in @all { heading.role != role or heading.fits_at(design, width) }

  needed = @needed[Int(role)][design.limits.heading_lines - 1]
  needed == 0 or room_at(design, role, width) >= needed
}

pub fn Headings.all_fit(self, design: Design, width: Width) -> Bool {
  claim result == every heading in @all { heading.fits_at(design, width) }

  Role.all.all(role => @level_fits(design, role, width))
}

// The blocks of the headings that don't fit at this width.
pub fn Headings.misfits_at(self, design: Design, width: Width) -> List<Int> {
  claim every block: Int {
    result.has(block) == any heading in @all {
      heading.block == block and not heading.fits_at(design, width)
    }
  }

  rooms = Role.all.map(role => room_at(design, role, width))
  @all
    .filter(heading => not heading.fits(rooms[Int(heading.role)], design.limits.heading_lines))
    .map(heading => heading.block)
}
