// Measures text in the browser's own fonts. It's a port so that tests needn't depend on which fonts
// a machine has.
import browser

pub port Fonts {
  // How wide the text is on one line, as a multiple of the font's size.
  width_of(text: Str, stack: Str) -> F64

  // The same for each of these, in bold.
  bold_widths(texts: [Text], stack: Str) -> Map<Text, F64>
}

// Some fonts change their shapes with their size, so measure them at one that's usual for reading.
const reading_size = 18.0
const heading_size = 40.0

pub data CanvasFonts {}

pub CanvasFonts is Fonts {
  fn width_of(self, text: Str, stack: Str) -> F64 {
    pen = OffscreenCanvas(1, 1).get_context("2d") else panic("a new canvas has a 2D context")
    pen.font = "{reading_size}px {stack}"
    pen.measure_text(text).width / reading_size
  }

  fn bold_widths(self, texts: [Text], stack: Str) -> Map<Text, F64> {
    pen = OffscreenCanvas(1, 1).get_context("2d") else panic("a new canvas has a 2D context")
    pen.font = "bold {heading_size}px {stack}"

    // Otherwise a canvas leaves out the kerning beside a space, which a page has.
    pen.font_kerning = :normal
    Map.of(texts, text => (text, pen.measure_text(text).width / heading_size))
  }
}
