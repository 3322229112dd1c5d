import cli
import io
import printf
import system
import ./report
import ./scene_file
import ./story

// Follows the calm points of a wind that covers a globe.
data Options {
  scene: cli.File,
  frames: FrameCount = 180,  // how many frames the loop has
}

Options is cli.Cli { scene as "SCENE" }

type FrameCount = Int where 1 <= it <= 9999

fn run(options: Options) {
  scene = scene_file.parse(io.read_text(options.scene.path()))
  followed = story.follow(scene, options.frames)
  io.write_stdout(report.report(printf.replace_control_chars(scene.title), followed))
}

fn main() -> u8 {
  options = cli.read<Options>("hairy-globe") catch e { return cli.report(e) }
  run(options) catch e {
    return match e {
      scene_file.Mistake(mistake) => {
        line = if mistake.line is some(number) { ":{number}" } else { "" }
        complain(2, "{options.scene.text()}{line}: {mistake.message}")
      }
      io.Error(failure) => complain(1, "{failure}")
    }
  }

  0
}

fn complain(exit_code: u8, message: Str) -> u8 {
  io.report(exit_code, "hairy-globe: {system.unquoted_line(message)}")
}
