// The screen width that's being previewed.
import ../rules/design { Width }
import ../rules/trouble
import ./studio

const sweep_milliseconds = 8000.0

// On a phone, a tablet's page would be scaled down too far to read.
pub var width: Width = if Window.size().0 < 600 { 360 } else { 768 }

// Goes to the nearest width that can be previewed.
pub fn show(wanted: Int) {
  sweep.stop()
  @width = wanted.clamp(design.least_width, design.greatest_width)
}

// Moves through the whole range, from the narrow screen to the wide one.
pub action sweep() {
  skip if running

  started = await Window.next_frame()
  loop {
    share = (await Window.next_frame() - started) / sweep_milliseconds
    range = trouble.chosen_range(studio.current)
    length = range.to - range.from
    @width = range.from + (share * F64(length)).to_int_clamped(0, length)
    if share >= 1.0 { return }
  }
}

pub fn toggle_sweep() {
  if sweep.running { sweep.stop() } else { sweep() }
}
