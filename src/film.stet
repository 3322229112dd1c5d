// Lays out the pictures. Both halves of the globe are shown, so that every calm point can be
// counted.
import markup
import math { tau }
import vectors { vec2 }
import ./comb { Frame }
import ./comets
import ./dial
import ./hoop
import ./ledger
import ./marks { Area }
import ./report
import ./ring
import ./sphere { Compass, Place, Vector }
import ./story { Story }
import ./streak { Spacing }
import ./timeline
import ./traces
import ./view { View }
import ./walk

// The near side starts centered on `facing`, and the globe turns east `turns` times in a loop.
pub data Settings { frame_count: Int, seconds: F64, spacing: Spacing, facing: Place, turns: Int }
  where frame_count >= 1

pub type Film { title: Text, settings: Settings, frames: List<Frame>, story: Story, chart: Html }
  claim @story.censuses.size == @settings.frame_count + 1 and @frames.size == @settings.frame_count
  // A frame's streaks are half the spacing apart, and are combed from the wind that its labels are
  // of.
  claim every index, frame in @frames {
    streak.is_about(frame.coat.gap, @settings.spacing * 0.5)
      and identical(frame.wind, @story.censuses[index].wind)
  }

const style: Html = embed "style.html"

// The width of the picture, apart from a ring's dial, which goes to the right of all that.
const globes_width = 1280.0

// That whole width, between the title and the tally.
const label_room: Area = Area { center: vec2(640.0, 338.0), half_size: vec2(640.0, 285.0) }

pub fn Film.new(title: Str, story: Story, settings: Settings) -> Film {
  require story.censuses.size == settings.frame_count + 1

  winds = story.censuses[..settings.frame_count].map(census => census.wind)
  Film {
    title,
    settings,
    frames: comb.comb(winds, settings.spacing),
    story,
    chart: timeline.draw(story),
  }
}

// The index after the last frame gives the end of the loop.
fn Film.time_of(self, index: Int) -> F64 { @story.censuses[index].time }

fn Settings.views_at(self, time: F64) -> List<View> {
  eye = Compass.at(
    @facing.latitude.to_radians(),
    @facing.longitude.to_radians() - tau * (F64(@turns) * time).floor_mod(1.0),
  )
  near = View { eye, center: vec2(335.0, 342.0), radius: 265.0 }
  [near, near.from_behind(vec2(945.0, 342.0))]
}

// How many places each comet moves up in a loop. It's a whole number, so that the loop closes. With
// under five frames to a beat, the comets would seem to stand still or run backward.
fn Settings.beats(self) -> F64 {
  max(min(@seconds * 0.9, F64(@frame_count) / 5.0).floor(), 1.0)
}

// Draws all that changes from frame to frame.
pub fn Film.draw(self, index: Int) -> Html {
  require 0 <= index < @settings.frame_count

  // The marks and the streaks are of one wind, and the marks total 2.
  claim marks.draw.calls.size == 1 and comets.draw.calls.size == 1
  claim before marks.draw(points, _, _) {
    identical(points, @story.shown_points(index)) and points.sum(point => point.calm.winding()) == 2
  }

  claim before comets.draw(frame, _, _, _) { identical(frame, @frames[index]) }

  time = @time_of(index)
  views = @settings.views_at(time)
  streaks = comets.draw(@frames[index], @settings.spacing, @settings.beats() * time, views)
  points = @story.shown_points(index)
  calms = ledger.calms_of(points)
  """
    {views.map(grid)}
    {streaks}
    {views.map(shade_and_poles)}
    {traces.draw(@story, index, views)}
    {timeline.cursor(time)}{@draw_ring(index, views)}
    {marks.draw(points, views, label_room)}
    <text class="tally" x="640" y="640">{report.tally(calms).replace("-", "−")}</text>
    """
}

fn Film.has_ring(self) -> Bool { not @story.weather.scene.ring.is_empty() }

fn Film.draw_ring(self, index: Int, views: [View]) -> Html {
  // A count that's shown is the sum of this frame's points that are inside the ring at its time,
  // with or without those that are left out.
  claim before dial.draw(drawn, _) {
    if drawn.count is :known(count) {
      now = @story.weather.scene.ring_at(@story.censuses[index].time)
      count == ring.sum_inside(now, ledger.calms_of(@story.censuses[index].points))
        and count == ring.sum_inside(now, ledger.calms_of(@story.shown_points(index)))
    }
  }

  if not @has_ring() { return "" }
  census = @story.censuses[index]
  circle = @story.weather.scene.ring_at(census.time)
  shown = ledger.calms_of(@story.shown_points(index))
  reading = walk.read(circle, census.wind, ledger.calms_of(census.points), shown)
  center = vec2(globes_width + dial.width / 2.0, 342.0)
  "{hoop.draw(circle, reading.arrows, views)}{dial.draw(reading, center)}"
}

// Wraps a frame's drawing so that it shows only during its part of the loop. A viewer that can't
// animate shows the first frame.
pub fn Film.timed(self, index: Int, drawing: Html) -> Html {
  (start, end) = (@time_of(index), @time_of(index + 1))
  display: Literal = if index == 0 { "inline" } else { "none" }
  """
    <g display="{display}">
    {show_between(start, end, @settings.seconds)}
    {drawing}
    </g>

    """
}

// Html takes no data in an animation's attributes. Only numbers go in here, so none needs escaping.
fn show_between(start: F64, end: F64, seconds: F64) -> Html {
  markup.any_html("""
    <animate attributeName="display" values="none;inline;none" calcMode="discrete"
      keyTimes="0;{start.to_fixed(6)};{end.to_fixed(6)}"
      dur="{seconds.without_exponent()}s" repeatCount="indefinite"/>
    """)
}

// Returns a whole SVG file that has `content` over the backdrop.
pub fn Film.document(self, content: Html) -> Text {
  globes = @settings.views_at(0.0).map(globe)
  title_size = min(27, 2000 / (@title.char_count() + 1) + 1)
  width = globes_width + if @has_ring() { dial.width } else { 0.0 }
  svg: Html = """
    <svg xmlns="http://www.w3.org/2000/svg" viewBox="0 0 {width} 720" style="background: #060b17">
    {style}
    <rect width="{width}" height="720" fill="#060b17"/>
    <text class="title" x="640" y="46" font-size="{title_size}">{@title}</text>
    <text class="note" x="60" y="100">near side</text>
    <text class="note" x="1220" y="100" text-anchor="end">far side</text>
    {globes}
    {@chart}
    {content}
    </svg>

    """
  svg.xml()
}

fn globe(view: View) -> Html {
  (x, y) = (view.center.x, view.center.y)
  """
    <circle cx="{x}" cy="{y}" r="{view.radius + 24.0}" fill="url(#air)"/><circle cx="{x}" cy="{y}" r="{view.radius}" fill="url(#sea)"/>
    """
}

// Meridians and parallels, 30 degrees apart, show the globe turning.
fn grid(view: View) -> Html {
  var path = ""
  for longitude in 0..360 by 30 {
    path.add(view.line(List.filled_by(91, step => point_at(step * 2 - 90, longitude))))
  }

  for latitude in -60..=60 by 30 {
    path.add(view.line(List.filled_by(181, step => point_at(latitude, step * 2))))
  }

  "<path class='grid' d='{path}'/>"
}

fn point_at(latitude: Int, longitude: Int) -> Vector {
  Place { latitude: F64(latitude), longitude: F64(longitude) }.point()
}

fn shade_and_poles(half: View) -> Html {
  var parts: List<Html> = [
    "<circle cx='{half.center.x}' cy='{half.center.y}' r='{half.radius}' fill='url(#shade)'/>",
  ]
  for (letter, pole) in [("N", point_at(90, 0)), ("S", point_at(-90, 0))] {
    at = view.rounded(half.project(pole) + vec2(0.0, 4.5))
    if half.shows(pole) {
      parts.push("<text class='pole' x='{at.x}' y='{at.y}'>{letter}</text>")
    }
  }

  "{parts}"
}
