// Draws the ring laid flat, with its inside in the middle, so that the wind's turns can be counted.
import markup
import math { pi }
import vectors { vec2 }
import ./report
import ./view { Pixel }
import ./walk { Reading }

// The dial and its caption stay within a strip that's this wide.
pub const width = 360.0

const radius = 130.0
const arrow_length = 31.0

pub fn draw(reading: Reading, center: Pixel) -> Html {
  arrows = reading.arrows.map(arrow => {
    tail = center + toward(arrow.place) * radius
    view.arrow(tail, tail + toward(arrow.place + pi / 2.0 + arrow.bearing) * arrow_length)
  })

  text = caption(reading)
  size = min(22, 620 / text.char_count())
  """
    <circle class='dial' cx='{center.x}' cy='{center.y}' r='{radius}'/>
    <text class='note' x='{center.x}' y='{center.y + 5.0}' text-anchor='middle'>inside</text>
    <path class='dial-arrows' d='{arrows.join("")}'/>
    <text class='caption' x='{center.x}' y='{center.y + radius + 70.0}' font-size='{size}'>{text}</text>
    """
}

// The angle is counterclockwise from the right, and a picture's y runs down.
fn toward(angle: F64) -> Pixel { vec2(angle.cos(), -angle.sin()) }

fn caption(reading: Reading) -> Text {
  match reading.count {
    :calm_on_ring => "a calm point is on the ring"
    :pair_astride => "a brief pair is astride the ring"
    :known(count) if reading.inside.is_empty() => "count {count}, nothing inside"
    :known(count) => "count {count} = {report.sum_of(reading.inside)}".replace("-", "−")
  }
}
