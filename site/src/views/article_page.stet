// The article, set as it would be on a screen of a given width.
import ../rules/article { Block }
import ../rules/design { Design, Width }
import ../rules/lines
import ../rules/pixels
import ../rules/rhythm { Style }
import ../rules/roles { Role }

pub view ArticlePage(blocks: [Block], chosen: Design, width: Width) {
  live styles = Role.all.map(role => rhythm.style_at(chosen, role, width))

  <article style.width="{lines.column_at(chosen, width)}px">
    for i, block in blocks key i {
      role = block.role()
      style = @styles[Int(role)]
      face = if role.is_heading() { chosen.heading_face } else { chosen.body_face }

      if block.kind is :figure { <Picture style={@styles[Int(Role.body)]}/> }
      <div
        class="block"
        data-role={role.name}
        style.font-family={face.stack}
        style.font-size="{pixels.to_float(style.size)}px"
        style.line-height="{pixels.to_float(style.line_height)}px"
        style.margin-top="{if i == 0 { 0.0 } else { pixels.to_float(style.above) }}px"
        style.margin-bottom="{pixels.to_float(style.below)}px"
      >
        <span class="tag" aria-hidden="true">"{role.label} {pixels.text(style.size)}"</span>
        <Words block={block}/>
      </div>
    }
  </article>
}

view Words(block: Block) {
  match block.kind {
    :heading(role) => <p role="heading" aria-level={Int(role) + 1} dir="auto">{block.text}</p>
    :paragraph | :figure => <p dir="auto">{block.text}</p>
    :item(marker) => <p class="item" dir="auto"><span>{marker}</span>{block.text}</p>
    :quote => <p class="quote" dir="auto">{block.text}</p>
  }
}

// Stands in for the article's picture, which is never loaded. It's a whole number of lines tall, so
// that the text after it stays on the grid.
view Picture(style: Style) {
  <div class="picture" style.height="{pixels.to_float(style.line_height * 6)}px">
    <svg viewBox="0 0 240 80" aria-hidden="true">
      for step in 0..8 {
        height = 60.0 / (1.3).pow(F64(step))
        <rect x={28 + step * 24} y={70.0 - height} width="16" height={height} rx="2"/>
      }
    </svg>
  </div>
}
