// Puts together the reports that tests expect. It shares no code with the program.

// `start` is what follows "At the start:". `events` has a line for each, with no indent.
pub fn whole_report(
  start: Str,
  events: Str = "",
  counts: Str = "2",
  left_out: Str = "",
  title: Str = "Wind on a Hairy Globe",
) -> Text {
  var middle = if events.is_empty() {
    "None appears, cancels or changes its kind."
  } else {
    "During the loop:\n{events.lines().map(line => aligned(line)).join("\n")}"
  }

  if not left_out.is_empty() { middle.add("\nLeft out as brief: {left_out}") }
  """
    {title}

    At the start: {start}

    {middle}

    Calm points in a frame: {counts}. Their winding numbers always total 2.

    """
}

fn aligned(event: Str) -> Text {
  (time, some(rest)) = event.cut('%') else panic("an event has a time")
  "{time.pad_start(7)}%{rest}"
}

// The ring's lines come before the last.
pub fn with_ring(report: Str, lines: Str) -> Text {
  report.replace("\n\nCalm points", "\n\n{lines}\n\nCalm points")
}

// These are starts.
pub fn two_whirls(first: Str = "90.0N 0.0E", second: Str = "90.0S 0.0E") -> Text {
  "2 whirls = 2\n  #1 whirl +1 at {first}\n  #2 whirl +1 at {second}"
}

pub const source_and_sink = """
  1 source + 1 sink = 2
    #1 source +1 at 0.0N 90.0W
    #2 sink +1 at 0.0N 90.0E
  """

// The events of a storm whose pair appears and cancels in one place.
pub fn storm_events(start: Str, end: Str, place: Str) -> Text {
  """
    {start}%  #3 whirl +1 appears at {place}
    {start}%  #4 saddle -1 appears at {place}
    {end}%  #3 whirl +1 cancels at {place}
    {end}%  #4 saddle -1 cancels at {place}
    """
}
