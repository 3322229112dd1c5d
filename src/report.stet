// Tells the story of the calm points in words.
import ./calm { Calm, Kind }
import ./sphere { Place, Vector }
import ./ledger { Event, Tracked }
import ./story { Story }

pub fn report(title: Str, story: Story) -> Text {
  start = story.censuses[0].points
  var lines: List<Text> = [title, "", "At the start: {tally(start.map(point => point.calm))}"]
  for point in start {
    lines.push("  {name(point)} at {place_name(point.calm.point)}")
  }

  lines.push("")
  lines.push(
    if story.events.is_empty() {
      "None appears, cancels or changes its kind."
    } else {
      "During the loop:"
    }
  )
  for event in story.events { lines.push(event_line(event)) }

  counts = story.censuses.map(census => census.points.size)
  fewest = counts.min() else panic("a story has a census")
  most = counts.max() else panic("a story has a census")
  range = if fewest == most { "{most}" } else { "{fewest} to {most}" }
  lines.push("")
  lines.push("Calm points in a frame: {range}. Their winding numbers always total 2.")
  lines.join("\n") + "\n"
}

// Such as "2 whirls + 1 sink - 1 saddle = 2".
pub fn tally(calms: [Calm]) -> Text {
  var text = ""
  for kind in Kind.all {
    total = calms.filter(calm => calm.kind == kind).sum(calm => calm.winding())
    if total == 0 { continue }
    if not text.is_empty() {
      text.add(if total > 0 { " + " } else { " - " })
    }

    text.add(total.abs().with_noun(kind.name, "{kind.name}s"))
  }

  "{text} = {calms.sum(calm => calm.winding())}"
}

fn event_line(event: Event) -> Text {
  verb = match event.change {
    :appears => "appears"
    :cancels => "cancels"
    :becomes(kind) => "becomes a {kind.name}"
  }

  percent = (event.time * 100.0).to_fixed(2).pad_start(7)
  "{percent}%  {name(event.point)} {verb} at {place_name(event.point.calm.point)}"
}

fn name(point: Tracked) -> Text { "#{point.id} {point.calm.label()}" }

// It's written as in a scene file, to a tenth of a degree.
fn place_name(point: Vector) -> Text {
  place = Place.of(point)
  latitude = place.latitude.round_to(1)
  longitude = if latitude.abs() == 90.0 { 0.0 } else { place.longitude.round_to(1) }
  north_south = if latitude < 0.0 { "S" } else { "N" }
  east_west = if -180.0 < longitude < 0.0 { "W" } else { "E" }
  "{latitude.abs().to_fixed(1)}{north_south} {longitude.abs().to_fixed(1)}{east_west}"
}
