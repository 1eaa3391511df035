// All that the designer can set, in the order that she's likely to want it.
import ../rules/design { Design, Rhythm }
import ../rules/roles { Role }
import ../rules/settings { Setting }
import ../state/studio
import ./fields { FaceField, IntervalField, NumberField, StepField }

pub view SettingsPanel() {
  <aside class="panel" aria-label="Settings">
    <section class="screens">
      <ScreenFields
        title="Narrow screen"
        width={:narrow_width}
        base={:narrow_base}
        ratio={:narrow_ratio}
      />
      <ScreenFields title="Wide screen" width={:wide_width} base={:wide_base} ratio={:wide_ratio}/>
    </section>
    <section>
      <h2>"Steps"</h2>
      <div>
        for role in Role.all { <StepField role={role}/> }
      </div>
      <small>"Step 0 is the base size. A heading takes along any other that it would pass."</small>
      <NumberField setting={:minimum}/>
      <NumberField setting={:largest_h1}/>
      <small>"No heading grows past Largest H1. Leave it empty for no limit."</small>
    </section>
    <RhythmFields/>
    <PageFields/>
    <section>
      <h2>"What counts as trouble"</h2>
      <NumberField setting={:contrast}/>
      <NumberField setting={:headings}/>
      <small>"Headings collapse where one isn’t at least this much larger than the next."</small>
      <NumberField setting={:heading_lines}/>
      <small>
        "A heading doesn’t fit where it takes more, or a word is wider than the column."
      </small>
      <NumberField setting={:longest_line}/>
      <NumberField setting={:shortest_line}/>
      <small>"Lines are counted in your article’s average character, in the body font."</small>
    </section>
  </aside>
}

view ScreenFields(title: Str, width: Setting, base: Setting, ratio: Setting) {
  <div class="screen">
    <h2>{title}</h2>
    <NumberField setting={width} label="Width"/>
    <NumberField setting={base} label="Base" has_slider={true}/>
    <NumberField setting={ratio} label="Ratio" has_slider={true}/>
    <IntervalField setting={ratio}/>
  </div>
}

view RhythmFields() {
  live rhythm = studio.current.rhythm

  <section>
    <h2>"Line heights and spacing"</h2>
    <label>
      <input
        type="checkbox"
        role="switch"
        checked={@rhythm.has_grid}
        on.change={studio.change_to(Design {
          ..studio.current,
          rhythm: Rhythm { ..@rhythm, has_grid: checked },
        })}
      />
      "Baseline grid"
    </label>
    if @rhythm.has_grid { <NumberField setting={:grid_unit}/> }
    <NumberField setting={:body_leading}/>
    <NumberField setting={:heading_leading}/>
    <NumberField setting={:above_heading}/>
    <NumberField setting={:below_heading}/>
    <NumberField setting={:below_paragraph}/>
  </section>
}

view PageFields() {
  <section>
    <h2>"Page"</h2>
    <FaceField
      label="Heading font"
      face={studio.current.heading_face}
      on.choose={studio.change_to(Design { ..studio.current, heading_face: value })}
    />
    <FaceField
      label="Body font"
      face={studio.current.body_face}
      on.choose={studio.change_to(Design { ..studio.current, body_face: value })}
    />
    <NumberField setting={:widest_column}/>
    <NumberField setting={:margin}/>
  </section>
}
