// The controls that the settings are made of.
import ../rules/design { Design }
import ../rules/pixels
import ../rules/roles { Role }
import ../rules/scale
import ../rules/settings { Interval, Setting }
import ../rules/typefaces { Typeface }
import ../state/studio

// A number to type, with a slider under it. What's refused is explained, and changes nothing.
pub view NumberField(setting: Setting, label: Str? = none, has_slider: Bool = false) {
  var problem: Text? = none
  live shown = setting.value_in(studio.current).map(number => pixels.trimmed(number)) else ""

  task forget_problem {
    restart on @shown

    @problem = none
  }

  fn enter(typed: Str, is_sliding: Bool = false) {
    next = setting.entered(studio.current, typed) catch refusal {
      @problem = setting.explain(refusal)
      return
    }

    @problem = none
    if is_sliding { studio.slide_to(next) } else { studio.change_to(next) }
  }

  <div class="number-field">
    <label>
      <span>{label else setting.label}</span>
      <input
        aria-label={setting.label}
        inputmode="decimal"
        autocomplete="off"
        value={@shown}
        on.change={enter(value)}
      />
      <span class="unit">{setting.unit}</span>
    </label>
    if has_slider {
      <input
        type="range"
        aria-label="{setting.label} slider"
        min={setting.least.text()}
        max={setting.most.text()}
        step={setting.notch.text()}
        value={@shown}
        on.input={enter(value, is_sliding: true)}
        on.change={studio.end_slide()}
      />
    }
    if @problem is some(problem) { <small role="alert" class="danger">{problem}</small> }
  </div>
}

pub view IntervalField(setting: Setting) {
  live named = Interval.all.first_where(it => it.ratio == setting.value_in(studio.current))

  <select
    aria-label="{setting.label} by name"
    value={@named}
    on.change={
      if value is some(interval) {
        studio.change_to(setting.entered(studio.current, interval.ratio.text()))
      }
    }
  >
    <option value="" disabled>"Custom ratio"</option>
    for interval in Interval.all { <option value={interval.name}>{interval.label}</option> }
  </select>
}

pub view StepField(role: Role) {
  live chosen = studio.current
  live step = @chosen.steps.step(role)
  live narrow = scale.size_at(@chosen, role, @chosen.narrow.width)
  live wide = scale.size_at(@chosen, role, @chosen.wide.width)

  <div class="step-field">
    <span>{role.label}</span>
    <input
      type="range"
      aria-label="{role.label} step"
      min={roles.lowest_step}
      max={roles.highest_step}
      value={@step}
      on.change={studio.end_slide()}
      on.input={studio.slide_to(Design {
        ..studio.current,
        steps: studio.current.steps.moved(role, value),
      })}
    />
    <b>"{@step}"</b>
    <small>"{pixels.text(@narrow)} → {pixels.text(@wide)}"</small>
  </div>
}

pub view FaceField(label: Str, face: Typeface, on.choose: Typeface) {
  <label class="face-field">
    <span>{label}</span>
    <select value={face} on.change={on.choose(value)}>
      for choice in Typeface.all { <option value={choice.name}>{choice.label}</option> }
    </select>
  </label>
}
