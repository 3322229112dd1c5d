// Tells the story of the calm points in words.
import ./calm { Calm, Kind }
import ./crossing { Crossing, Traffic }
import ./ledger { Event, Tracked }
import ./printed_time
import ./sphere { Place, Vector }
import ./story { Story }

pub fn report(title: Str, story: Story) -> Text {
  claim result.ends_with(" always total 2.\n")

  start = story.censuses[0].points
  var lines: List<Text> = [title, "", "At the start: {tally(start.map(point => point.calm))}"]
  for point in start {
    lines.push("  {point.label()} at {place_name(point.calm.point)}")
  }

  events = story.shown_events()
  lines.push("")
  lines.push(
    if events.is_empty() {
      "None appears, cancels or changes its kind."
    } else {
      "During the loop:"
    }
  )
  for event in events { lines.push(event_line(event)) }
  if not story.left_out.is_empty() {
    lines.push("Left out as brief: {numbered(story.left_out.keys().sorted())}")
  }

  lines.push("")
  if crossing.follow(story) is some(traffic) {
    lines.append(ring_lines(traffic))
    lines.push("")
  }

  "{lines.join("\n")}\n{summary(story)}"
}

fn numbered(ids: [Int]) -> Text { ids.map(id => "#{id}").join(" ") }

fn ring_lines(traffic: Traffic) -> List<Text> {
  numbers = numbered(traffic.start.map(point => point.id))
  around = if numbers.is_empty() { "nothing" } else { numbers }
  var lines: List<Text> = ["The ring at the start: count {traffic.start_count()}, around {around}"]
  if traffic.crossings.is_empty() { lines.push("Nothing enters or leaves.") }
  for (Crossing { time, point, way }, count) in with_counts(traffic) {
    lines.push("{percent(time)}  {point.label()} {way.name}, count {count}")
  }

  lines
}

// Returns the crossings as they're listed, each with the count afterwards.
fn with_counts(traffic: Traffic) -> List<(Crossing, Int)> {
  claim result.size == traffic.crossings.size
  claim every at, line in result {
    line.1 == (if at == 0 { traffic.start_count() } else { result[at - 1].1 }) + line.0.gain()
  }

  var lines = List<(Crossing, Int)>(), count = traffic.start_count()
  for each in traffic.crossings.sorted_by(each => (percent(each.time), each.point.id)) {
    count += each.gain()
    lines.push((each, count))
  }

  lines
}

// It's padded, so later times also come later as text.
fn percent(time: F64) -> Text { printed_time.text(time).pad_start(8) }

fn summary(story: Story) -> Text {
  claim result.ends_with(" always total 2.\n")

  counts =
    span(story.censuses.map(census => census.points.count(point => story.is_shown(point.id))))
  totals = span(story.censuses.map(census => total_without(census.points, story.left_out)))
  "Calm points in a frame: {counts}. Their winding numbers always total {totals}.\n"
}

fn total_without(points: [Tracked], ids: Set<Int>) -> Int {
  claim result == points.sum(point => point.calm.winding()) - ledger.total_of(points, ids)

  points.sum(point => if ids.has(point.id) { 0 } else { point.calm.winding() })
}

// Such as "2 to 4", or just "2".
fn span(numbers: [Int]) -> Text {
  claim if numbers.all(number => number == 2) { result == "2" }

  least = numbers.min() else panic("a story has a census")
  most = numbers.max() else panic("a story has a census")
  if least == most { "{most}" } else { "{least} to {most}" }
}

// Such as "2 whirls + 1 sink - 1 saddle = 2".
pub fn tally(calms: [Calm]) -> Text {
  proved require calms.sum(calm => calm.winding()) == 2
  claim result.ends_with(" = 2")

  "{sum_of(calms)} = {terms(calms).sum(term => term.1 * term.0.winding)}"
}

// Such as "1 whirl - 2 saddles", or "-1 saddle".
pub fn sum_of(calms: [Calm]) -> Text {
  var text = ""
  for (kind, count) in terms(calms) {
    if not text.is_empty() {
      text.add(if kind.winding > 0 { " + " } else { " - " })
    } else if kind.winding < 0 {
      text.add("-")
    }

    text.add(count.with_noun(kind.name, "{kind.name}s"))
  }

  text
}

// Returns each kind that there is, and how many there are of it.
fn terms(calms: [Calm]) -> List<(Kind, Int)> {
  claim result.sum(term => term.1 * term.0.winding) == calms.sum(calm => calm.winding())
  claim every (kind, count) in result { count == calms.count(calm => calm.kind == kind) > 0 }

  proof counts_add_up(calms)
  counts = Kind.all.map(kind => (kind, calms.count(calm => calm.kind == kind)))
  prove counts.size == 4
    and counts[0].0 is :whirl
    and counts[1].0 is :source
    and counts[2].0 is :sink
    and counts[3].0 is :saddle
  prove counts.sum(term => term.1 * term.0.winding)
    == counts[0].1 + counts[1].1 + counts[2].1 - counts[3].1
  proof filter_sum(counts, term => term.1 > 0, term => term.1 * term.0.winding)
  counts.filter(term => term.1 > 0)
}

proof fn counts_add_up(calms: [Calm]) {
  claim calms.sum(calm => calm.winding())
    == calms.count(calm => calm.kind == :whirl)
      + calms.count(calm => calm.kind == :source)
      + calms.count(calm => calm.kind == :sink)
      - calms.count(calm => calm.kind == :saddle)
}

fn event_line(event: Event) -> Text {
  verb = match event.change {
    :appears => "appears"
    :cancels => "cancels"
    :becomes(kind) => "becomes a {kind.name}"
  }

  "{percent(event.time)}  {event.point.label()} {verb} at {place_name(event.place())}"
}

// It's written as in a scene file, to a tenth of a degree.
fn place_name(point: Vector) -> Text {
  place = Place.of(point)
  latitude = place.latitude.round_to(1)
  longitude = if latitude.abs() == 90.0 { 0.0 } else { place.longitude.round_to(1) }
  north_south = if latitude < 0.0 { "S" } else { "N" }
  east_west = if -180.0 < longitude < 0.0 { "W" } else { "E" }
  "{latitude.abs().to_fixed(1)}{north_south} {longitude.abs().to_fixed(1)}{east_west}"
}
