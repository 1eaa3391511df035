// Stacks of fonts that come with people's devices, so that nothing has to be downloaded.
import json { Json }

pub table Typeface | label: Str     | stack: Literal {
  system           | "System"       | "system-ui, sans-serif"
  grotesque        | "Grotesque"    | "'Helvetica Neue', Helvetica, Arial, sans-serif"
  humanist         | "Humanist"     | "Seravek, 'Gill Sans Nova', Ubuntu, Calibri, 'DejaVu Sans', sans-serif"
  geometric        | "Geometric"    | "Avenir, Montserrat, Corbel, 'URW Gothic', sans-serif"
  condensed        | "Condensed"    | "'Avenir Next Condensed', 'Arial Narrow', sans-serif-condensed, sans-serif"
  book             | "Book serif"   | "Charter, 'Bitstream Charter', Cambria, 'Times New Roman', serif"
  old_style        | "Old style"    | "'Iowan Old Style', 'Palatino Linotype', Palatino, P052, serif"
  screen_serif     | "Screen serif" | "Georgia, 'DejaVu Serif', serif"
  monospace        | "Monospace"    | "ui-monospace, Menlo, Consolas, monospace"
}

pub Typeface is Json
