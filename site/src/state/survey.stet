// What's wrong with the design, for this article in this font.
import ../rules/design { Thousandths }
import ../rules/headings { Headings }
import ../rules/lines { CharacterWidth }
import ../rules/remedies { remedies_for }
import ../rules/tally
import ../rules/trouble { Measures, Trouble }
import ../rules/typefaces { Typeface }
import ./fonts { Fonts }
import ./manuscript
import ./measuring
import ./studio
import ./viewport

pub var character: CharacterWidth = 0.5
var measured = Headings([])
var measured_face: Typeface? = none

pub live measures = Measures { character: @character, headings: @measured }
pub live findings = trouble.findings(studio.current, @measures)
pub live uncompared = trouble.uncompared(studio.current, @roles)

// For each kind of trouble. They're worked out once, since several findings can share them.
pub live remedies = Trouble.all.map(kind => {
  if not @findings.any(finding => finding.trouble == kind) { return [] }
  remedies_for(kind, studio.current, @measures)
})

live roles = manuscript.blocks.map(block => block.role())
live face = studio.current.body_face
live prose = tally.sample_of_prose(manuscript.blocks)
live heading_face = studio.current.heading_face
live unmeasured = measuring.headings_in(manuscript.blocks)

task measure_characters {
  restart on @face, @prose

  average = Fonts.width_of(@prose, @face.stack) / F64(@prose.char_count())
  share = Thousandths.from_float(average, :half_up) else return
  @character = CharacterWidth.of(share) else return
}

task measure_headings {
  restart on @heading_face, @unmeasured

  earlier = if @measured_face == @heading_face { @measured.all[..] } else { [] }
  @measured = Headings(measuring.with_words(@unmeasured, @heading_face, earlier))
  @measured_face = @heading_face
}

// Whether the previewed width has this trouble, even if it's outside the chosen range.
pub fn is_showing(kind: Trouble) -> Bool {
  trouble.occurs(kind, studio.current, @measures, viewport.width)
}
