// Covers the globe with evenly spaced streaks, in every frame of the loop.
//
// Within a frame this is Jobard and Lefer's method, which seeds new streaks one spacing to the side
// of those already there. Done afresh for each frame, that would flicker. So each new root is a
// hair, which also grows a streak in the frames before and after for as long as it has room. That
// goes right round the end of the loop, so the last frame leads into the first like any other.
import ./coat { Coat, Spot }
import ./sphere { Vector }
import ./streak { Spacing, Streak }
import ./wind { Wind }

// What a streak has in common with its counterparts in other frames. `root` is an index into its
// spots. `vigor` is 1, except that it fades toward 0 at each end of the hair's life.
pub data Hair { id: Int, root: Int, vigor: F64 = 1.0 }

// `hairs[i]` goes with `coat.streaks[i]`.
pub type Frame {
  pub readonly wind: Wind,
  pub readonly coat: Coat,
  pub readonly hairs: List<Hair> = [],
}
  claim @hairs.size == @coat.streaks.size

// Each frame has its own wind, and keeps its streaks half the spacing apart.
pub spec fn are_frames_for(frames: [Frame], winds: [Wind], spacing: Spacing) -> Bool {
  frames.size == winds.size and every at, frame in frames {
    identical(frame.wind, winds[at]) and streak.is_about(frame.coat.gap, spacing * 0.5)
  }
}

// What a hair needs, in spacings: how far its root is from other streaks, and how long it grows.
// It takes less to stay alive than to be born, so that hairs don't blink on and off.
table Stage | room: F64 | length: F64 {
  newborn   | 0.95      | 1.0
  living    | 0.6       | 0.75
}

// A hair takes this many frames to fade in or out.
const fade_frames = 4

// Takes the wind of each frame.
pub fn comb(winds: [Wind], spacing: Spacing) -> List<Frame> {
  claim are_frames_for(result, winds, spacing)

  var comber = Comber {
    spacing,
    winds: proof_only(winds),
    frames: winds.map(wind => Frame { wind, coat: streak.empty_coat(spacing) }),
  }

  // These are about half a spacing apart. They start things off, and catch any patch that's missed.
  spare_count = (50.0 / spacing.to_radians().powi(2)).round().to_int(0, 1 << 20)
    else panic("a spacing is at least a degree")
  spare_roots = sphere.even_points(spare_count)
  for at in 0..winds.size { comber.fill(at, spare_roots) }
  comber.frames
}

type Comber {
  spacing: Spacing,
  winds: ProofOnly<List<Wind>>,
  frames: List<Frame>,
  hair_count: Int = 0,
}
  claim are_frames_for(@frames, @winds, @spacing)

fn Comber.fill(edit self, at: Int, spare_roots: [Vector]) {
  var flanked = 0
  for spare in spare_roots {
    while flanked < @frames[at].coat.streaks.size {
      for root in flanks(@frames[at].coat.streaks[flanked], @spacing) { @plant(at, root) }
      flanked += 1
    }

    @plant(at, spare)
  }
}

// Returns points one spacing to each side of a streak, all along it.
fn flanks(spots: [Spot], spacing: Spacing) -> List<Vector> {
  var points = List<Vector>()
  for index in 1..spots.size by 2 {
    point = spots[index].point()
    aside = sphere.unit(spots[index - 1].point().cross(point)) * spacing.to_radians().tan()
    points.push(sphere.unit(point + aside))
    points.push(sphere.unit(point - aside))
  }

  points
}

// Plants a hair in frame `at` if there's room, and in as many frames to each side as it can live.
fn Comber.plant(edit self, at: Int, point: Vector) {
  root = Spot.of(point)
  id = @hair_count
  if not @frames[at].grow(id, root, @spacing, :newborn) { return }
  @hair_count += 1

  count = @frames.size
  var first = at, last = at
  while last - first + 1 < count and @frames[(last + 1) % count].grow(id, root, @spacing, :living) {
    last += 1
  }

  while last - first + 1 < count
      and @frames[(first - 1).floor_mod(count)].grow(id, root, @spacing, :living) {
    first -= 1
  }

  if last - first + 1 == count { return }
  for frame in first..=last {
    age = min(frame - first, last - frame) + 1
    @frames[frame.floor_mod(count)].fade_newest(F64(min(age, fade_frames)) / F64(fade_frames))
  }
}

// Returns whether the hair had what it needs in this frame.
fn Frame.grow(edit self, id: Int, root: Spot, spacing: Spacing, stage: Stage) -> Bool {
  if not @coat.is_clear(root, streak.distance(spacing, stage.room)) { return false }
  grown = streak.grow(@wind, @coat, root, spacing) else return false
  length = F64(grown.spots.size - 1) * streak.step_length(spacing)
  if length < stage.length * spacing.to_radians() { return false }

  @hairs.push(Hair { id, root: grown.root })
  @coat.add(grown.spots)
  true
}

fn Frame.fade_newest(edit self, vigor: F64) { @hairs[@hairs.size - 1].vigor = vigor }
