// What a remedy's button says.
import ../design { Design }
import ../pixels
import ../remedies { Method }
import ../roles { Role, Steps }

must not panic

pub fn describe_change(method: Method, before: Design, after: Design) -> Text {
  if method == :lower_steps { return describe_steps(before.steps, after.steps) }
  var changes = List<Text>()
  if after.steps != before.steps { changes.push("the headings on separate steps") }
  if after.narrow.ratio != before.narrow.ratio {
    changes.push("the narrow ratio to {pixels.trimmed(after.narrow.ratio)}")
  }

  if after.wide.ratio != before.wide.ratio {
    changes.push("the wide ratio to {pixels.trimmed(after.wide.ratio)}")
  }

  if after.widest_column != before.widest_column {
    changes.push("the column to {after.widest_column} px")
  }

  "Set {changes.join(" and ")}"
}

// Such as "Set H1 to step 4, H2 to 3 and H6 to −1".
fn describe_steps(before: Steps, after: Steps) -> Text {
  moved = Role.all.filter(role => after.step(role) != before.step(role))
  var label = "Set"
  for i, role in moved {
    joint = if i == 0 { "" } else if i == moved.size - 1 { " and" } else { "," }
    step = "{after.step(role)}".replace("-", "−")
    label.add("{joint} {role.label} to {if i == 0 { "step " } else { "" }}{step}")
  }

  label
}
