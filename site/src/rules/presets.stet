// Designs to start from.
import ./design { Design, Limits, Rhythm, Screen }
import ./roles { Steps }

must not panic

pub table Preset | label: Str {
  first_draft    | "First draft"
  long_read      | "Long read"
  handbook       | "Handbook"
  poster         | "Poster"
}

pub fn Preset.design(self) -> Design {
  match self {
    :first_draft => Design {}
    :long_read => long_read
    :handbook => handbook
    :poster => poster
  }
}

const long_read = Design {
  narrow: Screen { width: 320, base: 18, ratio: 1.16 },
  wide: Screen { width: 1280, base: 22, ratio: 1.25 },
  heading_face: :old_style,
  body_face: :old_style,
  widest_column: 600,
}

const handbook = Design {
  narrow: Screen { width: 360, base: 15, ratio: 1.125 },
  wide: Screen { width: 1440, base: 17, ratio: 1.2 },
  minimum: 12,
  rhythm: Rhythm { body_leading: 1.6, heading_leading: 1.25 },
  heading_face: :system,
  body_face: :system,
  widest_column: 580,
  margin: 16,
  limits: Limits { contrast: 10, headings: 6, longest_line: 90 },
}

const poster = Design {
  narrow: Screen { width: 360, base: 16, ratio: 1.2 },
  wide: Screen { width: 1920, base: 24, ratio: 1.333 },
  steps: Steps { h1: 6, h2: 3, h3: 2, h4: 1, h5: 0 },
  rhythm: Rhythm { heading_leading: 1, below_heading: 0.4, grid_unit: 8 },
  heading_face: :condensed,
  body_face: :screen_serif,
  widest_column: 580,
}
