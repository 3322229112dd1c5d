import ./calm { Calm, Kind }
import ./samples { point_at }

fn caption_of(count: Int?, kinds: [Kind]) -> Text {
  inside = kinds.map(kind => Calm { point: point_at(0.0, 0.0), kind })
  caption(Reading { arrows: [], count, inside })
}

test caption_of {
  0, []                      => "count 0, nothing inside"
  0, [:saddle, :whirl]       => "count 0 = 1 whirl − 1 saddle"
  -1, [:saddle]              => "count −1 = −1 saddle"
  3, [:sink, :source, :sink] => "count 3 = 1 source + 2 sinks"
  none, [:whirl]             => "a calm point is on the ring"
}
