// The ruler's marks in words, and the scale as it stands at the previewed width.
import icons { Icon }
import ../rules/design { Design, HeadingCount }
import ../rules/diagnosis { Diagnosis }
import ../rules/lines
import ../rules/pixels
import ../rules/remedies { Remedy }
import ../rules/rhythm
import ../rules/roles { Role }
import ../rules/trouble { Finding, Trouble }
import ../state/studio
import ../state/survey
import ../state/viewport

pub view FindingsPanel(on.visit: Diagnosis) {
  <aside class="panel" aria-label="Findings">
    <section tabindex="-1">
      <h2>"Across {trouble.chosen_range(studio.current).text()}"</h2>
      if survey.findings.is_empty() {
        <p class="all-clear">
          <Icon name={icons.circle_check}/>
          "No trouble at any width in this range. "
          "H1 to H{studio.current.limits.headings} were compared."
        </p>
      }
      if survey.uncompared.last() is some(deepest) { <Uncompared deepest={deepest}/> }
      for i, finding in survey.findings key i {
        <FindingCard finding={finding} on.visit={on.visit(value)}/>
      }
    </section>
    <section>
      <h2>"At {viewport.width} px"</h2>
      <LineLength/>
      <ol class="ladder">
        for role in Role.all { <Rung role={role}/> }
      </ol>
      <small>"Size / line height, and how much larger a heading is than the next."</small>
    </section>
  </aside>
}

view FindingCard(finding: Finding, on.visit: Diagnosis) {
  live found = diagnosis.diagnose(finding, studio.current, survey.measures)
  live offered = survey.remedies[Int(finding.trouble)]

  <div class="finding {finding.trouble.name}">
    <header><h3>{finding.trouble.title}</h3><span>{finding.span.text()}</span></header>
    <p>{@found.detail}</p>
    <button class="link" on.click={on.visit(@found)}>"See it at {@found.worst} px"</button>
    for i, remedy in @offered key i { <Offer remedy={remedy}/> }
    if @offered.is_empty() {
      <small class="muted">{advice(finding.trouble, studio.current)}</small>
    }
  </div>
}

view Offer(remedy: Remedy) {
  <div class="offer">
    <RemedyButton label={remedy.label} on.apply={studio.change_to(remedy.mended)}/>
    for kind in Trouble.all {
      spans = remedy.warnings.filter(it => it.trouble == kind).map(it => it.span.text())
      if spans.is_empty() { continue }
      <small class="caution {kind.name}">
        <Icon name={icons.triangle_alert}/>
        <span>
          "Would bring on: " <b>{kind.title}</b>
          for i, span in spans key i {
            if i == 0 { " at " } else { " and " }
            <span class="widths">{span}</span>
          }
        </span>
      </small>
    }
  </div>
}

view Uncompared(deepest: Role) {
  live level = Int(deepest) + 1
  live others = survey.uncompared.filter(it => it != deepest).map(it => it.label).join(", ")

  <div class="uncompared">
    <p>
      if @others.is_empty() {
        "Your article’s {deepest.label} wasn’t compared."
      } else {
        "Your article’s {@others} and {deepest.label} weren’t compared."
      }
    </p>
    <RemedyButton label="Set Levels compared to {@level}" on.apply={compare_levels(@level)}/>
  </div>
}

fn compare_levels(count: HeadingCount) {
  var changed = copy studio.current
  changed.limits.headings = count
  studio.change_to(changed)
}

// The next card moves up into this one's place, so the rest of a double click is ignored.
view RemedyButton(label: Str, on.apply) {
  <button class="small remedy" on.click={if event.click_count <= 1 { on.apply() }}>
    <Icon name={icons.wrench}/>{label}
  </button>
}

fn advice(kind: Trouble, chosen: Design) -> Text {
  usual = usual_advice(kind)
  limit = chosen.largest_h1 else return usual
  match kind {
    :collapse => "{usual} Or raise Largest H1."
    // No step would take a heading off the minimum.
    :held if limit < chosen.minimum =>
      "The minimum outranks Largest H1. Raise Largest H1, or lower the minimum."
    else => usual
  }
}

table usual_advice(kind: Trouble) -> Str {
  :collapse    => "Try steps that are further apart, or a lower minimum."
  :misfit      => "Try shorter words or headings, a narrower font, or a wider column."
  :long_lines  => "Try larger body text, or a wider font."
  :short_lines => "Try smaller body text, slimmer margins or a wider column."
  :held        => "That’s safe to leave. A higher step would put it back on the scale."
}

view LineLength() {
  live length = lines.length_at(studio.current, survey.character, viewport.width)

  <p
    class="line-length"
    class.long_lines={survey.is_showing(:long_lines)}
    class.short_lines={survey.is_showing(:short_lines)}
  >
    "About {@length.with_noun("character", "characters")} to a line"
  </p>
}

view Rung(role: Role) {
  live style = rhythm.style_at(studio.current, role, viewport.width)
  live pair = trouble.compared_pairs(studio.current).first_where(it => it.higher == role)

  <li>
    <span
      class="specimen"
      class.heading={role.is_heading()}
      style.font-family={studio.current.face_of(role).stack}
      style.font-size="{pixels.to_float(@style.size)}px"
    >
      {role.label}
    </span>
    <span class="measures">"{pixels.text(@style.size)} / {pixels.text(@style.line_height)}"</span>
    if @pair is some(pair) {
      <span class="gap" class.collapse={trouble.is_collapsed(studio.current, pair, viewport.width)}>
        "+{diagnosis.gap_at(studio.current, pair, viewport.width)}%"
      </span>
    }
  </li>
}
