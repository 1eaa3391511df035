// The geometry of the ruler and its chart, in percentages of their width and height.
import ./design { Design, Width }
import ./pixels
import ./roles { Role }
import ./scale
import ./spans { Span }
import ./trouble

must not panic

const segments = 40
const most_ticks = 8

// Labels that would be closer than this share a line.
const label_height = 9.0

pub data Point { x: F64, y: F64 }
pub data Label { text: Text, y: F64 }

// Sizes are on a logarithmic scale, so that the same gap always stands for the same ratio.
pub type Chart { design: Design, smallest: F64, largest: F64 }

pub fn Chart.new(design: Design) -> Chart {
  var smallest = size(design, :body, design.narrow.width), largest = smallest
  for role in Role.all {
    for width in [design.narrow.width, design.wide.width] {
      smallest = min(smallest, size(design, role, width))
      largest = max(largest, size(design, role, width))
    }
  }

  // The padding also gives the chart a height when every size is the same.
  Chart { design, smallest: smallest / 1.08, largest: largest * 1.08 }
}

fn size(design: Design, role: Role, width: Width) -> F64 {
  pixels.to_float(scale.size_at(design, role, width))
}

pub fn Chart.range(self) -> Span { trouble.chosen_range(@design) }

pub fn Chart.x(self, width: Width) -> F64 {
  range = @range()
  (100.0 * F64(width - range.from) / F64(range.to - range.from)).clamp(0.0, 100.0)
}

pub fn Chart.y(self, role: Role, width: Width) -> F64 {
  100.0 * (@largest / size(@design, role, width)).ln() / (@largest / @smallest).ln()
}

pub fn Chart.curve(self, role: Role, span: Span) -> List<Point> {
  List.filled_by(segments + 1, i => {
    width = span.from + (span.to - span.from) * i / segments
    Point { x: @x(width), y: @y(role, width) }
  })
}

// The outlines of the gaps between headings, where those are too narrow.
pub fn Chart.collapsed_gaps(self) -> List<List<Point>> {
  trouble.compared_pairs(@design).flat_map(pair => {
    spans = @range().runs_where(width => trouble.is_collapsed(@design, pair, width))
    spans.map(span => @curve(pair.higher, span) + @curve(pair.lower, span).reversed())
  })
}

// The names of the curves, at their wide ends.
pub fn Chart.labels(self) -> List<Label> {
  end = @design.wide.width
  var labels = List<Label>()
  for role in Role.all.sorted_by(it => -scale.size_at(@design, it, end).units) {
    y = @y(role, end)
    if labels.last() is some(last) and y - last.y < label_height {
      labels[labels.size - 1].text += " {role.label}"
    } else {
      labels.push(Label { text: role.label, y })
    }
  }

  labels
}

// The round widths that get a number on the ruler.
pub fn Chart.ticks(self) -> List<Width> {
  range = @range()
  gap = [1, 5, 10, 20, 50, 100, 200].first_where(it => it * most_ticks >= range.to - range.from)
    else 500
  first = range.from.ceil_div(gap)
  List.filled_by(range.to / gap - first + 1, i => (first + i) * gap)
}
