import random
import ./samples { point_at }

test "calm points that share a place keep their kinds, whichever way they part or meet" (
  seed: u32,
) {
  var rng = random.new(seed)
  place = point_at(20.0, 30.0)
  together = [calm.Kind.source, calm.Kind.sink].map(kind => Calm { point: place, kind })
  var apart =
    together.map(calm => Calm { ..calm, point: point_at(19.5 + rng.float(), 29.5 + rng.float()) })
  rng.shuffle(edit apart)
  for (before, after) in [(together, apart), (apart, together)] {
    expect only_drifts(before, after, match_up(before, after))
  }
}

fn along_equator(calms: [(calm.Kind, F64)]) -> List<Calm> {
  calms.map(((kind, east)) => Calm { point: point_at(0.0, east), kind })
}

test "near ones match, nearest first, and distant ones only if they can't cancel" {
  before = along_equator([(:whirl, 0.0), (:sink, 2.0), (:saddle, 50.0), (:source, 50.5)])
  drifted = along_equator([(:saddle, 51.0), (:sink, 0.5), (:whirl, 1.8), (:source, 52.0)])
  expect match_up(before, drifted) == [some(2), some(0), some(1), some(3)]

  elsewhere = along_equator([(:whirl, 0.0), (:sink, -9.0), (:saddle, 90.0), (:source, 90.5)])
  expect match_up(before, elsewhere) == [some(0), some(1), none, none]
}

test "it's a jump if a calm point goes far, or a pair is far apart as it appears or cancels" {
  before = along_equator([(:whirl, 0.0), (:whirl, 180.0)])
  for (moved, parting, is_jump) in [(2.5, 0.9, false), (3.0, 0.9, true), (2.5, 1.1, true)] {
    after =
      along_equator([(:whirl, moved), (:whirl, 180.0), (:sink, 90.0), (:saddle, 90.0 + parting)])
    expect has_jump(before, after, match_up(before, after)) == is_jump
    expect has_jump(after, before, match_up(after, before)) == is_jump
  }
}

test "it's a jump if a pair goes as another comes, or a point that changes its kind has moved" {
  before = along_equator([(:whirl, 0.0), (:whirl, 180.0), (:sink, 90.0), (:saddle, 90.5)])
  for (moved, pair_east, is_jump) in [(0.2, 92.0, false), (0.4, 92.0, true), (0.2, 120.0, true)] {
    after = along_equator([
      (:sink, moved),
      (:whirl, 180.0),
      (:sink, pair_east),
      (:saddle, pair_east + 0.5),
    ])
    expect has_jump(before, after, match_up(before, after)) == is_jump
  }
}
