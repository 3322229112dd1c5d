import ./calm { Calm }
import ./samples { point_at }
import ./sphere { Compass }

const near: View = View { eye: Compass.at(0.0, 0.0), center: vec2(100.0, 100.0), radius: 100.0 }
const room: Area = Area { center: vec2(0.0, 0.0), half_size: vec2(1000.0, 1000.0) }

test "a calm point is marked once, where it is, even on the horizon" {
  views = [near, near.from_behind(vec2(400.0, 100.0))]
  for (point, position) in [
    (point_at(30.0, 0.0), "translate(100 50)"),
    (point_at(0.0, 210.0), "translate(450 100)"),
    (vectors.vec3(0.0, 0.0, 1.0), "translate(100 0)"),
  ] {
    svg = draw([Tracked { id: 7, calm: Calm { point, kind: :saddle } }], views, room).text()
    expect svg.count(">#7 saddle −1<") == 1 and svg.count("symbol") == 1 and svg.contains(position)
  }
}

test "the labels of a tight cluster keep clear of it and of each other" {
  letters = each(9, 12, 15)
  anchors = [vec2(0.0, 0.0), vec2(3.0, 1.0), vec2(-2.0, 4.0), vec2(1.0, -3.0)]
  var taken = anchors.map(anchor => Area { center: anchor, half_size: vec2(12.0, 12.0) })
  for index, anchor in anchors {
    area = place_label(anchor, letters, index % 2 == 0, taken, room)
    expect taken.all(other => area.overlap(other) == 0.0)
    taken.push(area)
  }
}
