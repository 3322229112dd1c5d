// Marks and labels the calm points.
import markup
import vectors { vec2 }
import ./calm { Kind }
import ./ledger { Tracked }
import ./view { Pixel, View, rounded }

// A calm point's symbol goes at `anchor`, and its label in `area`.
type Mark { point: Tracked, anchor: Pixel, area: Area }

// The labels stay inside `room`.
pub fn draw(points: [Tracked], views: [View], room: Area) -> Html {
  marks = lay_out(points, views, room)
  "{marks.map(leader)}{marks.map(mark => symbol(mark.point.calm.kind, mark.anchor))}{marks.map(label)}"
}

// Each calm point is marked once, on the first view that shows it.
fn lay_out(points: [Tracked], views: [View], room: Area) -> List<Mark> {
  claim identical(result.map(mark => mark.point), points)

  anchors = ledger.calms_of(points).map(calm => {
    half = views.first_where(each => each.shows(calm.point)) else panic("the views cover the globe")
    rounded(half.project(calm.point))
  })

  var taken = anchors.map(anchor => Area { center: anchor, half_size: vec2(12.0, 12.0) })
  var marks = List<Mark>()
  for index, point in points {
    area = place_label(anchors[index], point.label().size, point.calm.kind is :saddle, taken, room)
    taken.push(area)
    marks.push(Mark { point, anchor: anchors[index], area })
  }

  marks
}

fn leader(mark: Mark) -> Html {
  (from, to) = (mark.anchor, mark.area.center)
  "<path class='{mark.point.calm.kind.name} leader' d='M{from.x} {from.y}L{to.x} {to.y}'/>"
}

fn label(mark: Mark) -> Html {
  Area { center, half_size } = mark.area
  (corner, size) = (rounded(center - half_size), half_size * 2.0)
  text = mark.point.label().replace("-", "−")
  "<g class='{mark.point.calm.kind.name} label'><rect x='{corner.x}' y='{corner.y}' width='{size.x}' height='{size.y}' rx='11'/><text x='{center.x}' y='{center.y + 5.0}'>{text}</text></g>"
}

// The shapes tell the kinds apart without their colors.
table glyph(kind: Kind) -> Str {
  :whirl  => "M0 0a1.5 1.5 0 0 1 3 0a3.5 3.5 0 0 1 -7 0a5.3 5.3 0 0 1 9 -3.8"
  :source => "M0 -3V-7M0 3V7M-3 0H-7M3 0H7M2.5 2.5l2 2M-2.5 2.5l-2 2M2.5 -2.5l2 -2M-2.5 -2.5l-2 -2"
  :sink   => "M-4.5 -2.5H4.5L0 5.5Z"
  :saddle => "M-4.5 -4.5l9 9M4.5 -4.5l-9 9"
}

pub fn symbol(kind: Kind, at: Pixel) -> Html {
  "<g class='{kind.name} symbol' transform='translate({at.x} {at.y})'><circle r='10'/><path d='{glyph(kind)}'/></g>"
}

pub data Area { center: Pixel, half_size: Pixel }

fn Area.holds(self, other: Area) -> Bool {
  reach = (other.center - @center).abs() + other.half_size
  reach.x <= @half_size.x and reach.y <= @half_size.y
}

fn Area.overlap(self, other: Area) -> F64 {
  depth = (@half_size + other.half_size - (@center - other.center).abs()).max(Pixel.zero())
  depth.x * depth.y
}

// Where a label may go, from its calm point, with the best first.
fn label_offsets(half_width: F64) -> List<Pixel> {
  aside = half_width + 15.0
  [
    vec2(0.0, -30.0),
    vec2(0.0, 30.0),
    vec2(aside, 0.0),
    vec2(-aside, 0.0),
    vec2(aside - 2.0, -30.0),
    vec2(2.0 - aside, -30.0),
    vec2(aside - 2.0, 30.0),
    vec2(2.0 - aside, 30.0),
    vec2(0.0, -56.0),
    vec2(0.0, 56.0),
  ]
}

// Picks the place in `room` that covers least of what's there. Saddles prefer to have their labels
// below, since they're born right beside a point of another kind.
fn place_label(
  anchor: Pixel,
  letters: Int,
  prefers_below: Bool,
  taken: [Area],
  room: Area,
) -> Area {
  half_size = vec2(F64(letters) * 4.0 + 7.0, 11.0)
  sense = if prefers_below { -1.0 } else { 1.0 }
  choices = label_offsets(half_size.x)
    .map(offset => Area { center: rounded(anchor + offset * sense), half_size })
  choices
      .filter(choice => room.holds(choice))
      .min_by(choice => taken.sum(other => choice.overlap(other)))
    else panic("there's room beside every point of the globe")
}
