// The command: reads a sculpture's file, saves its picture and prints its log.
import cli
import io
import system
import ./picture
import ./reader
import ./study { Study }
import ./tip_log

type Span = Duration where it >= 1ms, "must be at least 1ms"

// Works out when each bucket of a water sculpture tips, and whether the whole of it repeats.
data Options {
  plan: cli.FileOrDash,  // the file that lists the spouts and buckets
  svg: cli.File?,        // where to save the animation
  show: Span = 5m,       // the most time to cover, if the first cycle hasn't ended sooner
  search: Span = 24h,    // how far to look for a cycle
}

Options is cli.Cli {
  plan as "PLAN", svg as "SVG", show as "--show TIME", search as "--search TIME"
}

table Problem  | exit_code: u8 {
  bad_plan     | 1
  cannot_read  | 2
  cannot_write | 3
}

type Failure { problem: Problem, message: Text }

fn read_text(path: Path?) -> Text {
  bytes = io.reader_or_stdin(path).read_all() catch e {
    fail Failure { problem: :cannot_read, message: "{e}" }
  }

  bytes.into_text() else fail Failure { problem: :bad_plan, message: "the plan isn't UTF-8 text" }
}

// A plan that came down a pipe has no path, so its file is known by what it holds.
fn is_the_plan(path: Path, plan_path: Path?, plan_text: Str) -> Bool {
  if plan_path is some(input) and io.is_same_file(input, path) { return true }
  stat = io.stat(path) else return false
  stat.kind is :file and stat.size == plan_text.size and io.read(path) == plan_text.bytes
}

fn save_picture(study: Study, path: Path, plan_path: Path?, plan_text: Str) {
  {
    if is_the_plan(path, plan_path, plan_text) {
      fail Failure { problem: :cannot_write, message: "the picture would overwrite the plan" }
    }

    io.save_or_print(path, add => add(picture.draw(study)))
  } catch io.Error(e) {
    fail Failure { problem: :cannot_write, message: "{e}" }
  }
}

fn run(options: Options) {
  text = read_text(options.plan.path())
  plan = reader.read_plan(text) catch reader.Mistake(mistake) {
    place = if mistake.line is some(line) { "line {line}: " } else { "" }
    fail Failure { problem: :bad_plan, message: "{place}{mistake.message}" }
  }

  study = Study(plan, options.show.ms(), options.search.ms())
  if options.svg is some(file) { save_picture(study, file.path(), options.plan.path(), text) }
  io.with_stdout(add => add(tip_log.write(study))) catch e {
    fail Failure { problem: :cannot_write, message: "the log is incomplete: {e}" }
  }
}

fn main() -> u8 {
  options = cli.read<Options>("buckets") catch e { return cli.report(e) }
  run(options) catch failure {
    return io.report(failure.problem.exit_code, "buckets: {system.unquoted_line(failure.message)}")
  }

  0
}
