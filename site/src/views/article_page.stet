// The article, set as it would be on a screen of the previewed width.
import ../rules/block { Block }
import ../rules/indents
import ../rules/lines
import ../rules/pixels
import ../rules/rhythm { Style }
import ../rules/roles { Role }
import ../rules/trouble
import ../state/manuscript
import ../state/studio
import ../state/survey
import ../state/viewport

// These are worked out once for each role, since a long article has many blocks.
live styles = Role.all.map(role => rhythm.style_at(studio.current, role, viewport.width))
live crowded = Role.all.filter(role => trouble.is_crowded(studio.current, role, viewport.width))
live has_long_lines = survey.is_showing(:long_lines)
live misfits = Set.of(survey.measures.headings.misfits_at(studio.current, viewport.width))

pub fn block_id(at: Int) -> HtmlName { "block-{at}" }

pub view ArticlePage() {
  live limit = lines.limit_at(studio.current, survey.character, viewport.width)

  <article
    style.width="{lines.column_at(studio.current, viewport.width)}px"
    style.--line-limit="{pixels.to_float(@limit)}px"
    style.--item-indent={indents.item}
    style.--quote-indent={indents.quote}
    style.--quote-bar={indents.quote_bar}
  >
    if manuscript.blocks.is_empty() {
      <div class="empty">"There’s no article yet. Paste one here, or under Article."</div>
    }
    for i, block in manuscript.blocks key i {
      if block.kind is :figure { <Picture style={@styles[Int(Role.body)]}/> }
      <SetBlock block={block} at={i}/>
    }
  </article>
}

view SetBlock(block: Block, at: Int) {
  live role = block.role()
  live style = @styles[Int(@role)]

  <div
    id={block_id(at)}
    class="block"
    class.misfit={@role.is_heading() and @misfits.has(at)}
    data-role={@role.name}
    style.font-family={studio.current.face_of(@role).stack}
    style.font-size="{pixels.to_float(@style.size)}px"
    style.line-height="{pixels.to_float(@style.line_height)}px"
    style.margin-top="{if at == 0 { 0.0 } else { pixels.to_float(@style.above) }}px"
    style.margin-bottom="{pixels.to_float(@style.below)}px"
  >
    <span class="tag" class.collapse={@crowded.has(@role)} aria-hidden="true">
      "{@role.label} {pixels.text(@style.size)}"
    </span>
    <Words block={block}/>
    if @has_long_lines and block.kind is :paragraph { <span class="overrun long_lines"></span> }
  </div>
}

view Words(block: Block) {
  match block.kind {
    :heading(role) => <p role="heading" aria-level={Int(role) + 1} dir="auto">{block.text}</p>
    :paragraph | :figure => <p dir="auto">{block.text}</p>
    :item(marker) => <p class="item" dir="auto" style.--depth={block.depth}>
      <span>{marker}</span>{block.text}
    </p>
    :quote => <p class="quote" dir="auto">{block.text}</p>
    :code => <p class="code" dir="auto">{block.text}</p>
  }
}

// Stands in for the article's picture, which is never loaded. It's a whole number of lines tall, so
// that the text after it stays on the grid.
view Picture(style: Style) {
  <div class="picture" style.height="{pixels.to_float(style.line_height * 6)}px">
    <svg viewBox="0 0 240 80" aria-hidden="true">
      for step in 0..8 {
        height = 60.0 / (1.3).pow(F64(step))
        <rect x={28 + step * 24} y={70.0 - height} width="16" height={height} rx="2"/>
      }
    </svg>
  </div>
}
