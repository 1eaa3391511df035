// The table of sizes, for the two ends of the range or for the previewed width.
import browser
import icons { Icon }
import extra/data_table { column }
import ../rules/design { Width }
import ../rules/size_table
import ../state/clipboard
import ../state/studio
import ../state/viewport

var is_for_one_width = false

live ends: List<Width> = [studio.current.narrow.width, studio.current.wide.width]
live widths: List<Width> = if @is_for_one_width { [viewport.width] } else { @ends }

// The rows stay in the order of their rank, so no column sorts.
live columns = [
  column("role", "Text", sortable: false),
  column("step", "Step", sortable: false),
  column("size", "Size", sortable: false, numeric: true),
  column("line_height", "Line height", sortable: false, numeric: true),
  column("above", "Space above", sortable: false, numeric: true),
  column("below", "Space below", sortable: false, numeric: true),
]

fn copy_markdown() {
  clipboard.copy_text(size_table.as_markdown(studio.current, @widths), "table")
}

fn download_csv() {
  Files.download(File([size_table.as_csv(studio.current, @widths)], "type-scale.csv"))
}

pub view TableView() {
  live rows = size_table.rows(studio.current, @widths)
  live sizes = data_table.table(@rows, row => row.role, @columns)

  <div class="handout">
    <header>
      <div class="segmented" role="group" aria-label="Widths in the table">
        <button
          class="small"
          aria-pressed={not @is_for_one_width}
          on.click={@is_for_one_width = false}
        >
          "Narrow to wide"
        </button>
        <button class="small" aria-pressed={@is_for_one_width} on.click={@is_for_one_width = true}>
          "This width"
        </button>
      </div>
      <button class="small end" on.click={copy_markdown()}>
        <Icon name={icons.clipboard}/>"Copy as Markdown"
      </button>
      <button class="small" on.click={download_csv()}>
        <Icon name={icons.download}/>"Download CSV"
      </button>
    </header>
    <data_table.Table
      table={@sizes}
      label="Sizes, line heights and spacing"
      cards={false}
      class="pin-first"
    />
    <small class="muted">{size_table.caption(@widths)}</small>
  </div>
}
