import cli
import io
import markup
import printf
import system
import ./brief
import ./film { Film, Settings }
import ./report
import ./scene_file
import ./sphere { Place }
import ./story
import ./streak
import ./weather

// Follows the calm points of a wind that covers a globe, and draws it as a loop of SVG frames.
data Options {
  scene: cli.File,
  out: cli.File?,                 // the folder to save the pictures in
  frames: FrameCount = 180,       // how many frames the loop has
  seconds: Seconds = 12.0,        // how long the loop lasts
  spacing: streak.Spacing = 3.5,  // the degrees between streaks
  latitude: Latitude = 22.0,      // the degrees north that the near side faces
  longitude: Longitude = 0.0,     // the degrees east that it faces at the start
  turns: Int = 1,                 // how many times the globe turns in a loop
  // leave out calm points that live for less than N percent of the loop,
  // unless a partner stays (0 to 100)
  min_life: brief.Percent = 0.0,
}

Options is cli.Cli { scene as "SCENE", out as "-o --out FOLDER" }

// A frame's name has four digits.
type FrameCount = Int where 1 <= it <= 9999
type Seconds = F64 where 0.0 < it < F64.infinity(), "must be above 0"
type Latitude = F64 where -90.0 <= it <= 90.0, "must be from -90 to 90"
type Longitude = F64 where -180.0 <= it <= 180.0, "must be from -180 to 180"

fn Options.settings(self) -> Settings {
  Settings {
    frame_count: @frames,
    seconds: @seconds,
    spacing: @spacing,
    facing: Place { latitude: @latitude, longitude: @longitude },
    turns: @turns,
  }
}

// Nothing is changed or printed until the scene that was read has been followed round the loop. So
// a scene with a lasting calm changes no file and prints no report.
claim before io.make_folders(_) { is_followed() }
claim before io.save(_, _) { is_followed() }
claim before io.remove(_) { is_followed() }
claim before io.write_stdout(_) { is_followed() }
claim never uses files except [files.read, io.make_folders, io.save, io.remove]

spec fn is_followed() -> Bool {
  last scene_file.parse(_) returned scene
    and weather.has_no_lasting_calm(scene)
    and last story.follow(_, _) returned followed
    and identical(followed.weather.scene, scene)
}

fn run(options: Options) {
  scene = scene_file.parse(io.read_text(options.scene.path()))
  var followed = story.follow(scene, options.frames)
  brief.leave_out(edit followed, options.min_life)
  if options.out is some(folder) {
    io.make_folders(folder.path())
    save(Film(scene.title, followed, options.settings()), options.frames, folder.path())
  }

  io.write_stdout(report.report(printf.replace_control_chars(scene.title), followed))
}

fn frame_name(index: Int) -> Text { "frame-{index.zero_pad(4)}.svg" }

fn save(film: Film, frame_count: Int, folder: Path) {
  var animation: Html = ""
  for index in 0..frame_count {
    drawing = film.draw(index)
    io.save("{folder}/{frame_name(index)}", film.document(drawing), durable: false)
    animation.add(film.timed(index, drawing))
  }

  io.save("{folder}/loop.svg", film.document(animation), durable: false)

  // Frames left over from a longer run would be played as part of this one.
  for name in io.list_names(folder) {
    index = name.trim_prefix("frame-").trim_suffix(".svg").parse_digits(10) else continue
    if FrameCount.of(index) is some(number)
        and number >= frame_count
        and name == frame_name(number) {
      io.remove("{folder}/{name}", durable: false)
    }
  }
}

fn main() -> u8 {
  options = cli.read<Options>("hairy-globe") catch e { return cli.report(e) }
  run(options) catch e {
    return match e {
      scene_file.Mistake(mistake) => {
        line = if mistake.line is some(number) { ":{number}" } else { "" }
        complain(2, "{options.scene.text()}{line}: {mistake.message}")
      }
      weather.LastingCalm(calm) => complain(2, "{options.scene.text()}: {calm.message()}")
      io.Error(failure) => complain(1, "{failure}")
    }
  }

  0
}

fn complain(exit_code: u8, message: Str) -> u8 {
  io.report(exit_code, "hairy-globe: {system.unquoted_line(message)}")
}
