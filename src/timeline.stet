// Charts the winding numbers over the whole loop. Saddles hang below the axis, and the other kinds
// are stacked above it, so there are always two more rows above than below.
import markup
import ./calm { Kind }
import ./ledger { Tracked }
import ./story { Story }

const left = 190.0
const width = 900.0
const top = 654.0
const height = 54.0

// One row of the chart, from frame `first` up to `end`. Rows count up from 0, and down from -1.
type Bar { row: Int, kind: Kind, first: Int, end: Int }

pub fn draw(story: Story) -> Html {
  bars = bars_of(story)
  rows_above = (bars.map(bar => bar.row).max() else panic("there are always calm points")) + 1
  rows_below = rows_above - 2
  row_height = min(height / F64(rows_above + rows_below), 12.0)
  axis = (top + F64(rows_above) * row_height).round_to(1)
  frame_width = width / F64(story.censuses.size - 1)

  var parts = List<Html>()
  for bar in bars {
    x = (left + F64(bar.first) * frame_width).round_to(1)
    y = (axis - (F64(bar.row) + 0.85) * row_height).round_to(1)
    length = (F64(bar.end - bar.first) * frame_width).round_to(1)
    parts.push(
      "<rect class='{bar.kind.name} bar' x='{x}' y='{y}' width='{length}' height='{(0.7 * row_height).round_to(1)}'/>"
    )
  }

  for percent in 0..=100 by 25 {
    x = left + F64(percent) / 100.0 * width
    parts.push(
      "<path class='axis' d='M{x} {top}v{height}'/><text class='percent' x='{x}' y='{top + height + 9.5}'>{percent}%</text>"
    )
  }

  """
    {parts}<path class="axis" d="M{left} {axis}h{width}"/>
    <text class="note" x="{left - 10.0}" y="{axis - 5.0}" text-anchor="end">+1 each</text>
    <text class="note" x="{left - 10.0}" y="{axis + 14.0}" text-anchor="end">−1 each</text>
    <text class="note" x="{left + width + 10.0}" y="{axis + 5.0}">one loop</text>
    """
}

pub fn cursor(time: F64) -> Html {
  "<path class='cursor' d='M{(left + time * width).round_to(1)} {top - 3.0}v{height + 6.0}'/>"
}

fn bars_of(story: Story) -> List<Bar> {
  var bars = List<Bar>()
  for frame in 0..story.censuses.size - 1 {
    for (row, kind) in rows_of(story.shown_points(frame)) {
      if edit bars.last_where(bar => bar.row == row) is some(bar)
          and bar.end == frame
          and bar.kind == kind {
        bar.end += 1
      } else {
        bars.push(Bar { row, kind, first: frame, end: frame + 1 })
      }
    }
  }

  bars
}

// The oldest calm points are nearest the axis.
fn rows_of(shown: [Tracked]) -> List<(Int, Kind)> {
  proved require shown.sum(point => point.calm.winding()) == 2
  claim result.size == shown.size

  // There are two more rows above the axis than below.
  claim result.sum(row => if row.0 >= 0 { 1 } else { -1 }) == 2

  var rows = List<(Int, Kind)>(), above = 0, below = 0
  points = shown.sorted_by(each => each.id)
  for at, point in points {
    invariant rows.sum(row => if row.0 >= 0 { 1 } else { -1 })
      == points[..at].sum(each => each.calm.winding())

    if point.calm.winding() > 0 {
      rows.push((above, point.calm.kind))
      above += 1
    } else {
      below -= 1
      rows.push((below, point.calm.kind))
    }
  }

  rows
}
