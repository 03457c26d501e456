// The command: reads a sculpture's file, saves its picture and prints its log.
import cli
import io
import system
import ./failure { Failure }
import ./output
import ./picture
import ./reader
import ./study { Study }
import ./tip_log

type Span = Duration where it >= 1ms, "must be at least 1ms"
type Start = Duration where it >= 0s, "can't be before 0s"

// Works out when each bucket of a water sculpture tips, and whether the whole of it repeats.
data Options {
  plan: cli.FileOrDash,  // the file that lists the spouts and buckets
  svg: cli.File?,        // where to save the animation
  from: Start = 0s,      // the time at which the log and the animation begin
  show: Span = 5m,       // the most time to cover, if a whole cycle hasn't passed sooner
  search: Span = 24h,    // how far to look for a cycle
  skip_waits: Bool,      // play each long wait between swings in a second
  rhythm: Bool,          // list the time between each bucket's tips
}

Options is cli.Cli {
  plan as "PLAN",
  svg as "SVG",
  from as "--from TIME",
  show as "--show TIME",
  search as "--search TIME"
}

// Nothing else changes a file.
claim never uses files except [files.read, output.save_picture]

fn read_text(path: Path?) -> Text {
  bytes = io.reader_or_stdin(path).read_all() catch e {
    fail Failure { problem: :cannot_read, message: "{e}" }
  }

  bytes.into_text() else fail Failure { problem: :bad_plan, message: "the plan isn't UTF-8 text" }
}

fn run(options: Options) {
  // The log is told where the picture went, so that it can stay out of its way.
  claim before output.print_log(_, svg_path) { svg_path == options.svg?.path() }
  claim never uses Stdout except [output.save_picture, output.print_log]

  text = read_text(options.plan.path())
  plan = reader.read_plan(text) catch reader.Mistake(mistake) {
    place = if mistake.line is some(line) { "line {line}: " } else { "" }
    fail Failure { problem: :bad_plan, message: "{place}{mistake.message}" }
  }

  study = Study(plan, options.show.ms(), options.search.ms(), options.from.ms(), options.skip_waits)
  if options.svg is some(file) { output.save_picture(picture.draw(study), file.path(), text) }
  output.print_log(tip_log.write(study, options.rhythm), options.svg?.path())
}

fn main() -> u8 {
  options = cli.read<Options>("buckets") catch e { return cli.report(e) }
  run(options) catch failure {
    return io.report(failure.problem.exit_code, "buckets: {system.unquoted_line(failure.message)}")
  }

  0
}
