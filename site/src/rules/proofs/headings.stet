part of headings

// With more room, the words end on an earlier line, or on the same one and no further along it.
proof fn more_room_ends_sooner(words: [Word], less: Int, more: Int) {
  require less <= more
  decreases words.size

  spec (tight, loose) = (pen_after(words, less), pen_after(words, more))
  claim loose.line < tight.line or (loose.line == tight.line and loose.start <= tight.start)

  if not words.is_empty() { more_room_ends_sooner(words[..words.size - 1], less, more) }
}

pub proof fn more_room_takes_no_more_lines(heading: Heading, less: Room, more: Room) {
  require less <= more
  claim heading.lines_in(more) <= heading.lines_in(less)

  more_room_ends_sooner(heading.words, less, more)
}

proof fn more_room_still_fits(heading: Heading, limit: Int) {
  claim every less: Room {
    every more: Room {
      if less <= more and heading.fits(less, limit) { heading.fits(more, limit) }
    }
  }

  prove every less: Room {
    every more: Room {
      if less <= more and heading.fits(less, limit) { heading.fits(more, limit) }
    }
  } by {
    if less <= more { more_room_ends_sooner(heading.words, less, more) }
  }
}
