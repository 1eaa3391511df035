// A sheet as wide as the chosen screen, scaled down when there's no room for it.
import page
import extra/panes/divider { Divider }
import ../rules/design
import ../state/studio
import ../state/viewport
import ./article_page { ArticlePage }

pub view Preview() {
  var room = 1000.0
  var is_actual_size = false
  var shows_grid = false
  live zoom = if @is_actual_size { 1.0 } else { zoom_to_fit(viewport.width, @room) }
  live rhythm = studio.current.rhythm

  task follow_room {
    await page.watch_rect("#stage", box => if box is some(stage) { @room = stage.width })
  }

  <div class="preview">
    <div id="stage" style.--zoom={@zoom} style.--sheet-width="{viewport.width}px">
      <div class="desk" tabindex="0" role="region" aria-label="The article at {viewport.width} px">
        <div
          class="sheet"
          class.ruled={@shows_grid and @rhythm.has_grid}
          style.--unit="{@rhythm.grid_unit}px"
        >
          <ArticlePage/>
          <Edge zoom={@zoom}/>
        </div>
      </div>
    </div>
    <footer>
      <span id="zoom" class="muted">
        "{viewport.width} px, shown at {(@zoom * 100.0).to_fixed(0)}%"
      </span>
      <label><input type="checkbox" checked={edit @is_actual_size}/>"Actual size"</label>
      <label>
        <input type="checkbox" disabled={not @rhythm.has_grid} checked={edit @shows_grid}/>
        "Grid lines"
      </label>
    </footer>
  </div>
}

// The gutters have room for the blocks' tags, which article_page.css hides on a narrow stage.
fn zoom_to_fit(width: Int, room: F64) -> F64 {
  gutters = if room < 600.0 { 40.0 } else { 200.0 }
  ((room - gutters) / F64(width)).clamp(0.05, 1.0)
}

// The sheet is centered, so its width changes by twice as much as its edge moves.
view Edge(zoom: F64) {
  var grabbed_width = 0
  var grabbed_zoom = 1.0

  <Divider
    class="edge"
    label="Edge of the screen"
    size={viewport.width}
    least={design.least_width}
    most={design.greatest_width}
    on.grab={(@grabbed_width, @grabbed_zoom) = (viewport.width, zoom)}
    on.move={viewport.show(
      @grabbed_width + (F64(2 * value) / @grabbed_zoom).round()
        .to_int_clamped(-design.greatest_width, design.greatest_width)
    )}
  />
}
