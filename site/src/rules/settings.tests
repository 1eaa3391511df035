import ./design { Limits, Rhythm, Screen }

test "each setting takes the values at its limits, and changes no other" {
  setting = each(Setting.all)
  value = each(setting.least, setting.least + setting.finest, setting.most)
  changed = setting.entered(Design {}, value.text()) catch :widths_cross {
    expect (setting == :narrow_width and value >= 1440) or (setting == :wide_width and value <= 320)
    return
  }

  for other in Setting.all {
    expect other.value_in(changed)
      == if other == setting { value } else { other.value_in(Design {}) }
  }
}

// The claims read each setting by value_in, so they'd miss two that were swapped there too.
test "each setting goes to the part of the design that it names" {
  typed = "300 15 1.12 1500 21 1.3 11 62.25 5 1.4 1.1 2 0.3 0.9 700 25 12 3 7 70 35".words().list()
  var chosen = Design {}
  for i, setting in Setting.all { chosen = setting.entered(chosen, typed[i]) }
  expect chosen == Design {
    narrow: Screen { width: 300, base: 15, ratio: 1.12 },
    wide: Screen { width: 1500, base: 21, ratio: 1.3 },
    minimum: 11,
    largest_h1: 62.25,
    rhythm: Rhythm {
      grid_unit: 5,
      body_leading: 1.4,
      heading_leading: 1.1,
      above_heading: 2,
      below_heading: 0.3,
      below_paragraph: 0.9,
    },
    widest_column: 700,
    margin: 25,
    limits: Limits {
      contrast: 12,
      headings: 3,
      heading_lines: 7,
      longest_line: 70,
      shortest_line: 35,
    },
  }
}

test "a value just past a limit is refused" {
  setting = each(Setting.all)
  value = each(setting.least - setting.finest, setting.most + setting.finest)
  expect setting.entered(Design {}, value.text()) fails :out_of_range
}

test "the two widths can't meet" {
  expect Setting.narrow_width.entered(Design {}, "1440") fails :widths_cross
  expect Setting.wide_width.entered(Design {}, "320") fails :widths_cross
  expect Setting.wide_width.entered(Design {}, "321").wide.width == 321
}

test "only Largest H1 can be emptied" {
  (setting, blank) = (each(Setting.all), each("", "  "))
  limited = Design { minimum: 15, largest_h1: 62 }
  if setting == :largest_h1 {
    expect setting.entered(limited, blank) == Design { minimum: 15 }
  } else {
    expect setting.entered(limited, blank) fails :not_a_number
  }
}

expect Setting.largest_h1.entered(Design {}, "px") fails :not_a_number
expect Setting.narrow_base.entered(Design {}, " 16,5 px").narrow.base == 16.5
expect Setting.narrow_base.entered(Design {}, "") fails :not_a_number
expect Setting.narrow_ratio.entered(Design {}, "1.3333") fails :too_fine
expect Setting.grid_unit.entered(Design {}, "4.5") fails :too_fine
