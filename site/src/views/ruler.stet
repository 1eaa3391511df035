// A chart of the sizes across the chosen range, over a ruler that marks the troublesome widths.
import ../rules/chart { Chart, Point }
import ../rules/roles { Role }
import ../rules/trouble { Trouble }
import ../state/studio
import ../state/survey
import ../state/viewport

live plot = Chart(studio.current)
live range = @plot.range()

pub view Ruler() {
  <div class="ruler">
    <Curves/>
    <Ticks/>
    for kind in Trouble.all { <Lane kind={kind}/> }

    // The browser's own slider lies unseen over it all, and brings the keys, the pointer and touch.
    <input
      type="range"
      aria-label="Ruler"
      aria-valuetext="{viewport.width} px"
      min={@range.from}
      max={@range.to}
      value={Int(viewport.width).clamp(@range.from, @range.to)}
      on.input={viewport.show(value)}
    />
    <div
      class="needle"
      class.outside={not @range.has(viewport.width)}
      style.left="{@plot.x(viewport.width)}%"
    >
      <span>"{viewport.width}"</span>
    </div>
  </div>
}

view Curves() {
  <div class="curves">
    <span class="name">"Sizes"</span>
    <svg
      viewBox="0 0 100 100"
      preserveAspectRatio="none"
      role="img"
      aria-label="Each size, from the narrow screen to the wide one"
    >
      for i, outline in @plot.collapsed_gaps() key i {
        <polygon class="collapse" points={points(outline)}/>
      }
      for role in Role.all {
        <polyline data-role={role.name} points={points(@plot.curve(role, @range))}/>
      }
    </svg>
    for i, label in @plot.labels() key i {
      <span class="label" style.top="{label.y}%">{label.text}</span>
    }
    for role in Role.all {
      <span
        class="dot"
        style.left="{@plot.x(viewport.width)}%"
        style.top="{@plot.y(role, viewport.width)}%"
      ></span>
    }
  </div>
}

view Ticks() {
  <div class="ticks" aria-hidden="true">
    for width in @plot.ticks() { <span style.left="{@plot.x(width)}%">"{width}"</span> }
  </div>
}

view Lane(kind: Trouble) {
  <div class="lane {kind.name}">
    <span class="name">{kind.lane}</span>
    for i, finding in survey.findings.filter(it => it.trouble == kind) key i {
      <span
        class="mark"
        role="img"
        aria-label="{kind.title} at {finding.span.text()}"
        style.left="{@plot.x(finding.span.from)}%"
        style.right="{100.0 - @plot.x(finding.span.to)}%"
      ></span>
    }
  </div>
}

fn points(outline: [Point]) -> Text {
  outline.map(point => "{point.x.to_fixed(2)},{point.y.to_fixed(2)}").join(" ")
}
