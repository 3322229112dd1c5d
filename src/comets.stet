// Draws a frame's streaks. Each is a faint line, with comets that run along it downwind. They're
// longer, faster and brighter where the wind is strong.
import markup
import ./comb { Frame, Hair }
import ./sphere { Vector }
import ./streak { Spacing }
import ./view { Rib, View }
import ./wind { Wind }

// From the weakest wind to the strongest.
const colors: List<Text> = [
  "#4a88d6", "#4f9be2", "#55aeea", "#62c0ee", "#7ad1f1", "#9be1f4", "#bdecf6", "#ecfbff",
]

// A comet fills this much of the stretch from its head back to the next one's.
const comet_share = 0.85

// `power` is the wind's speed on a scale from 0 to 1 that lets weak winds show.
type Comet { ribs: List<Rib>, power: F64 }

// Each time `beat` goes up by 1, every comet has moved up to where the one ahead of it was.
pub fn draw(frame: Frame, spacing: Spacing, beat: F64, views: [View]) -> Html {
  var lines = "", fading_lines = "", outlines = List<Text>.filled(colors.size, "")
  for index, spots in frame.coat.streaks {
    hair = frame.hairs[index]
    points = spots.map(spot => spot.point())
    edit path = if hair.vigor > 0.5 { lines } else { fading_lines }
    for view in views { path.add(view.line(points)) }
    for comet in comets_along(points, hair, frame.wind, spacing, beat) {
      color = (comet.power * F64(colors.size)).to_int_clamped(0, colors.size - 1)
      for view in views { outlines[color].add(view.ribbon(comet.ribs)) }
    }
  }

  var paths: List<Html> = [
    "<path class='hair' d='{lines}'/>",
    "<path class='hair fading' d='{fading_lines}'/>",
  ]
  for index, outline in outlines {
    if not outline.is_empty() { paths.push("<path fill='{colors[index]}' d='{outline}'/>") }
  }

  "{paths}"
}

fn power(wind: Wind, point: Vector) -> F64 { min(wind.at(point).length(), 1.0).pow(0.4) }

// A comet's head is wherever the phase is a whole number.
fn phases_along(
  points: [Vector],
  hair: Hair,
  wind: Wind,
  spacing: Spacing,
  beat: F64,
) -> List<F64> {
  step = streak.step_length(spacing) / spacing.to_radians()
  var phases = List<F64>(), total = 0.0
  for point in points {
    phases.push(total)
    total += step / (2.5 + 4.0 * power(wind, point))
  }

  // Steps of the golden ratio keep neighbors out of step.
  shift = (F64(hair.id) * 0.618034 - beat).floor_mod(1.0) - phases[hair.root]
  phases.map(phase => phase + shift)
}

fn comets_along(
  points: [Vector],
  hair: Hair,
  wind: Wind,
  spacing: Spacing,
  beat: F64,
) -> List<Comet> {
  phases = phases_along(points, hair, wind, spacing, beat)
  (start, end) = (phases[0], phases[phases.size - 1])
  var comets = List<Comet>(), head = start.floor() + 1.0
  while head - comet_share < end {
    (from, to) = (max(head - comet_share, start), min(head, end))
    strength = power(wind, locate(points, phases, (from + to) / 2.0).middle)
    widest = min(spacing, 6.0).to_radians() * (0.075 + 0.055 * strength) * hair.vigor

    // Two extra stops round off the head.
    stops = phases.filter(phase => from < phase < to) + [from, to, head - 0.05, head - 0.015]
    ribs = stops.filter(phase => from <= phase <= to).sorted().map(phase => {
      behind = head - phase
      body = (1.0 - behind / comet_share) * min(behind / 0.05, 1.0).sqrt()
      taper = min(min(phase - start, end - phase) / 0.12, 1.0).sqrt()
      rib = locate(points, phases, phase)
      Rib { ..rib, side: rib.side * (widest * body * taper) }
    })

    comets.push(Comet { ribs, power: strength })
    head += 1.0
  }

  comets
}

// Returns the cross section at a phase, with a side of length 1.
fn locate(points: [Vector], phases: [F64], phase: F64) -> Rib {
  next = phases[..phases.size - 1].partition_point(each => each <= phase)
  fraction = (phase - phases[next - 1]) / (phases[next] - phases[next - 1])
  Rib {
    middle: points[next - 1].mix(points[next], fraction),
    side: sphere.unit(points[next - 1].cross(points[next])),
  }
}
