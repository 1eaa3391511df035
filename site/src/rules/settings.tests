test "each setting takes the values at its limits, and changes no other" {
  setting = each(Setting.all)
  value = each(setting.least, setting.least + setting.finest, setting.most)
  changed = setting.entered(Design {}, value.text()) catch :widths_cross {
    expect (setting == :narrow_width and value >= 1440) or (setting == :wide_width and value <= 320)
    return
  }

  for other in Setting.all {
    expect other.value_in(changed)
      == if other == setting { value } else { other.value_in(Design {}) }
  }
}

test "a value just past a limit is refused" {
  setting = each(Setting.all)
  value = each(setting.least - setting.finest, setting.most + setting.finest)
  expect setting.entered(Design {}, value.text()) fails :out_of_range
}

test "the two widths can't meet" {
  expect Setting.narrow_width.entered(Design {}, "1440") fails :widths_cross
  expect Setting.wide_width.entered(Design {}, "320") fails :widths_cross
  expect Setting.wide_width.entered(Design {}, "321").wide.width == 321
}

expect Setting.narrow_base.entered(Design {}, " 16,5 px").narrow.base == 16.5
expect Setting.narrow_base.entered(Design {}, "") fails :not_a_number
expect Setting.narrow_ratio.entered(Design {}, "1.3333") fails :too_fine
expect Setting.grid_unit.entered(Design {}, "4.5") fails :too_fine
