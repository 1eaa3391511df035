// How much room an article's headings need.
import ./design { Design, Width }
import ./lines
import ./roles { Role }
import ./scale

must not panic

// A length as a multiple of the font's size. A browser can't hold a text as long as the limit.
pub type Ems = Decimal(6) where 0 <= it <= 1_000_000_000

// The column's width in millionths of a heading's size. The most is the widest column at 6 px.
pub type Room = Int where 0 <= it <= most_room

const most_room = 640_000_000

// `advance` is how far along the line the next word starts, after any space and kerning.
pub data Word { text: Text, width: Ems, advance: Ems }

// `block` is its place among the article's blocks.
pub data Heading { block: Int, role: Role, text: Text, words: List<Word> }

pub fn room_at(design: Design, role: Role, width: Width) -> Room {
  size = scale.size_at(design, role, width)
  lines.column_at(design, width) * 1_000_000_000_000 / size.units
}

// Whether no word is wider than the room, and it takes no more lines than the limit.
pub fn Heading.fits(self, room: Room, limit: Int) -> Bool {
  @words.all(word => word.width.units <= room) and @lines_in(room) <= limit
}

pub fn Heading.lines_in(self, room: Room) -> Int {
  var count = 1, start = 0
  for word in @words {
    if start + word.width.units > room { (count, start) = (count + 1, 0) }
    start += word.advance.units
  }

  count
}

// The least room in which every heading of this level fits, or more than there can be.
pub fn room_needed(all: [Heading], role: Role, limit: Int) -> Int {
  var needed = 0
  for heading in all {
    if heading.role == role and needed <= most_room and not heading.fits(needed, limit) {
      needed = heading.least_room(limit)
    }
  }

  needed
}

fn Heading.least_room(self, limit: Int) -> Int {
  var low = 0, high = most_room + 1
  while low < high {
    middle = (low + high) / 2
    if @fits(middle, limit) { high = middle } else { low = middle + 1 }
  }

  low
}

// An article's headings. The room that each level needs is worked out once, for each value of
// Heading lines, so that trying a width takes no longer with many headings than with one.
pub type Headings { pub readonly all: List<Heading>, needed: List<List<Int>> }

pub fn Headings.new(take all: List<Heading>) -> Headings {
  needed =
    Role.all.map(role => List.filled_by(design.most_lines, i => room_needed(all, role, i + 1)))
  Headings { all, needed }
}

// Whether all the headings of one level fit.
pub fn Headings.level_fits(self, design: Design, role: Role, width: Width) -> Bool {
  needed = @needed[Int(role)][design.limits.heading_lines - 1]
  needed == 0 or room_at(design, role, width) >= needed
}

pub fn Headings.all_fit(self, design: Design, width: Width) -> Bool {
  Role.all.all(role => @level_fits(design, role, width))
}

// The blocks of the headings that don't fit at this width.
pub fn Headings.misfits_at(self, design: Design, width: Width) -> List<Int> {
  rooms = Role.all.map(role => room_at(design, role, width))
  @all
    .filter(heading => not heading.fits(rooms[Int(heading.role)], design.limits.heading_lines))
    .map(heading => heading.block)
}
