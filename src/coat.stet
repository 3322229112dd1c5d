// All the streaks of one frame, which never crowd each other. Their points are whole numbers, so
// that distances are exact.
import vectors { vec3 }
import ./sphere { Vector }

// The globe's radius, in the units of a Spot.
pub const radius = 1_000_000

type Coordinate = i32 where -radius <= it <= radius
pub type Distance = Int where 1 <= it <= radius

// A point on the surface, to within a millionth of the radius.
pub data Spot { x: Coordinate, y: Coordinate, z: Coordinate }
  where (radius - 1) * (radius - 1)
    <= square(x) + square(y) + square(z)
    <= (radius + 1) * (radius + 1)

fn square(length: Int) -> Int { length * length }

pub fn Spot.of(point: Vector) -> Spot {
  Spot { x: coordinate(point.x), y: coordinate(point.y), z: coordinate(point.z) }
}

fn coordinate(value: F64) -> Coordinate {
  i32((value * F64(radius)).round().to_int(-radius, radius) else panic("a point is off the globe"))
}

pub fn Spot.point(self) -> Vector { vec3(F64(@x), F64(@y), F64(@z)) * (1.0 / F64(radius)) }

pub fn Spot.is_near(self, other: Spot, distance: Distance) -> Bool {
  claim result == not are_apart(self, other, distance)

  square(Int(@x) - other.x) + square(Int(@y) - other.y) + square(Int(@z) - other.z)
    < distance * distance
}

pub spec fn are_apart(a: Spot, b: Spot, distance: Int) -> Bool {
  (a.x - b.x) * (a.x - b.x) + (a.y - b.y) * (a.y - b.y) + (a.z - b.z) * (a.z - b.z)
    >= distance * distance
}

// A cube of space, by its position along each axis.
type Cell = (Int, Int, Int)

// Each streak is a list of spots, in the direction of the wind.
pub type Coat {
  pub readonly gap: Distance,
  pub readonly streaks: List<List<Spot>> = [],
  cells: Map<Cell, List<Spot>> = Map(),
}
  // No point of a streak is closer than the gap to a point of another.
  claim every later in 0..@streaks.size {
    every earlier in 0..later {
      every a in @streaks[later] {
        every b in @streaks[earlier] { are_apart(a, b, @gap) }
      }
    }
  }
  // The cells hold every point of a streak, and nothing else.
  claim every streak in @streaks {
    every spot in streak { is_filed(@cells, spot, @gap) }
  }
  claim every cell: Cell {
    if @cells.get(cell) is some(spots) {
      every spot in spots {
        any streak in @streaks { streak.has(spot) }
      }
    }
  }

spec fn is_filed(cells: Map<Cell, List<Spot>>, spot: Spot, gap: Distance) -> Bool {
  cells.get(cell_of(spot, gap)) is some(spots) and spots.has(spot)
}

// A cell is four gaps wide, so that a search seldom has to look in more than a few.
fn slab(position: Int, gap: Distance) -> Int { position.floor_div(4 * gap) }

fn cell_of(spot: Spot, gap: Distance) -> Cell {
  (slab(spot.x, gap), slab(spot.y, gap), slab(spot.z, gap))
}

pub fn Coat.new(gap: Distance) -> Coat { Coat { gap } }

pub spec fn Coat.has_room(self, spot: Spot, distance: Int) -> Bool {
  every streak in @streaks {
    every other in streak { are_apart(spot, other, distance) }
  }
}

// Whether no streak comes within `distance` of `spot`.
pub fn Coat.is_clear(self, spot: Spot, distance: Distance) -> Bool {
  claim result == @has_room(spot, distance)

  // A spot that's near must be filed in one of the cells that the loops visit.
  prove every streak in @streaks {
    every other in streak {
      are_apart(spot, other, distance) or is_in_reach(spot, other, distance, @gap)
    }
  } by {
    apart_or_in_reach(spot, other, distance, @gap)
  }

  for x in slab(spot.x - distance, @gap)..slab(spot.x + distance, @gap) + 1 {
    invariant every streak in @streaks {
      every other in streak { are_apart(spot, other, distance) or slab(other.x, @gap) >= x }
    }

    for y in slab(spot.y - distance, @gap)..slab(spot.y + distance, @gap) + 1 {
      invariant every streak in @streaks {
        every other in streak {
          are_apart(spot, other, distance) or slab(other.x, @gap) != x or slab(other.y, @gap) >= y
        }
      }

      for z in slab(spot.z - distance, @gap)..slab(spot.z + distance, @gap) + 1 {
        invariant every streak in @streaks {
          every other in streak {
            are_apart(spot, other, distance)
              or slab(other.x, @gap) != x
              or slab(other.y, @gap) != y
              or slab(other.z, @gap) >= z
          }
        }

        if @cells.get((x, y, z)) is some(others)
            and others.any(other => spot.is_near(other, distance)) {
          return false
        }
      }
    }
  }

  true
}

spec fn is_in_reach(spot: Spot, other: Spot, distance: Distance, gap: Distance) -> Bool {
  slab(spot.x - distance, gap) <= slab(other.x, gap) <= slab(spot.x + distance, gap)
    and slab(spot.y - distance, gap) <= slab(other.y, gap) <= slab(spot.y + distance, gap)
    and slab(spot.z - distance, gap) <= slab(other.z, gap) <= slab(spot.z + distance, gap)
}

proof fn apart_or_in_reach(spot: Spot, other: Spot, distance: Distance, gap: Distance) {
  claim are_apart(spot, other, distance) or is_in_reach(spot, other, distance, gap)

  far_or_in_reach(spot.x, other.x, distance, gap)
  far_or_in_reach(spot.y, other.y, distance, gap)
  far_or_in_reach(spot.z, other.z, distance, gap)
}

// The same, along one axis.
proof fn far_or_in_reach(a: Coordinate, b: Coordinate, distance: Distance, gap: Distance) {
  claim (a - b) * (a - b) >= 0
  claim (a - b) * (a - b) >= distance * distance
    or slab(a - distance, gap) <= slab(b, gap) <= slab(a + distance, gap)

  prove (a - b) * (a - b) >= distance * distance or a - distance <= b <= a + distance
}

pub fn Coat.add(edit self, take streak: List<Spot>) {
  proved require every spot in streak { @has_room(spot, @gap) }
  claim @streaks == old @streaks + [old streak]

  for at, spot in streak {
    invariant every earlier in @streaks {
      every other in earlier { is_filed(@cells, other, @gap) }
    }

    invariant every other in streak[..at] { is_filed(@cells, other, @gap) }
    invariant every cell: Cell {
      if @cells.get(cell) is some(spots) {
        every other in spots {
          streak.has(other) or any earlier in @streaks { earlier.has(other) }
        }
      }
    }

    @cells.get_or_insert(cell_of(spot, @gap), []).push(spot)
  }

  @streaks.push(streak)
}
