import ./calm { Calm, Kind }
import ./samples { point_at }
import ./walk { Count }

fn caption_of(count: Count, kinds: [Kind]) -> Text {
  inside = kinds.map(kind => Calm { point: point_at(0.0, 0.0), kind })
  caption(Reading { arrows: [], count, inside })
}

test caption_of {
  :known(0), []                      => "count 0, nothing inside"
  :known(0), [:saddle, :whirl]       => "count 0 = 1 whirl − 1 saddle"
  :known(-1), [:saddle]              => "count −1 = −1 saddle"
  :known(3), [:sink, :source, :sink] => "count 3 = 1 source + 2 sinks"
  :calm_on_ring, [:whirl]            => "a calm point is on the ring"
  :pair_astride, [:whirl]            => "a brief pair is astride the ring"
}
