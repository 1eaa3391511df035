// Makes designs as a designer would, through the settings, so that any new setting is tried too.
import random
import /site/src/rules/design { Design }
import /site/src/rules/roles { Role }
import /site/src/rules/settings { Setting }
import /site/src/rules/typefaces { Typeface }

// It has no Largest H1, which would keep the largest headings from being tried.
pub fn next(edit dice: random.Rng) -> Design {
  var chosen = Design {}
  chosen.wide.width = design.greatest_width
  for setting in Setting.all {
    if setting != :largest_h1 { chosen = with_any_value(setting, chosen, edit dice) }
  }

  for _ in 0..12 {
    role = Role.all[dice.below(Role.all.size)]
    step = roles.lowest_step + up_to(roles.highest_step - roles.lowest_step, edit dice)
    chosen.steps = chosen.steps.moved(role, step)
  }

  chosen.rhythm.has_grid = dice.below(4) > 0
  chosen.heading_face = Typeface.all[dice.below(Typeface.all.size)]
  chosen.body_face = Typeface.all[dice.below(Typeface.all.size)]
  chosen
}

pub fn next_limited(edit dice: random.Rng) -> Design {
  with_any_value(:largest_h1, next(edit dice), edit dice)
}

fn with_any_value(setting: Setting, chosen: Design, edit dice: random.Rng) -> Design {
  least = if setting == :wide_width {
    (Setting.narrow_width.value_in(chosen) else panic("a width is never empty")) + 1
  } else {
    setting.least
  }

  most = if setting == :narrow_width { setting.most - 1 } else { setting.most }
  value = least + setting.finest * up_to((most - least).units / setting.finest.units, edit dice)
  setting.entered(chosen, value.text()) catch _ { panic("the value is within its limits") }
}

// A number from 0 to `most`. Mistakes gather at the limits, so each of those comes one time in six.
fn up_to(most: Int, edit dice: random.Rng) -> Int {
  match dice.below(6) {
    0 => 0
    1 => most
    else => dice.below(most + 1)
  }
}
