// The command: reads a sculpture's file, saves its picture and prints its log.
import cli
import io
import system
import unix { Stderr }
import ./picture
import ./reader
import ./study { Study }
import ./tip_log

type Span = Duration where it >= 1ms, "must be at least 1ms"
type Start = Duration where it >= 0s, "can't be before 0s"

// Works out when each bucket of a water sculpture tips, and whether the whole of it repeats.
data Options {
  plan: cli.FileOrDash,  // the file that lists the spouts and buckets
  svg: cli.File?,        // where to save the animation
  from: Start = 0s,      // the time at which the log and the animation begin
  show: Span = 5m,       // the most time to cover, if a whole cycle hasn't passed sooner
  search: Span = 24h,    // how far to look for a cycle
  skip_waits: Bool,      // play each long wait between swings in a second
  rhythm: Bool,          // list the time between each bucket's tips
}

Options is cli.Cli {
  plan as "PLAN",
  svg as "SVG",
  from as "--from TIME",
  show as "--show TIME",
  search as "--search TIME"
}

table Problem  | exit_code: u8 {
  bad_plan     | 1
  cannot_read  | 2
  cannot_write | 3
  reader_left  | 141
}

type Failure { problem: Problem, message: Text }

fn read_text(path: Path?) -> Text {
  bytes = io.reader_or_stdin(path).read_all() catch e {
    fail Failure { problem: :cannot_read, message: "{e}" }
  }

  bytes.into_text() else fail Failure { problem: :bad_plan, message: "the plan isn't UTF-8 text" }
}

const standard_output: List<Text> = ["/dev/stdout", "/dev/fd/1", "/proc/self/fd/1"]
const standard_error: List<Text> = ["/dev/stderr", "/dev/fd/2", "/proc/self/fd/2"]

// These are written in order, like a pipe, even if the shell has pointed them at a file.
const standard_streams = standard_output + standard_error

fn Options.prints_picture(self) -> Bool {
  @svg is some(file) and standard_output.has(file.path().display())
}

// A file that can't be read might hold anything.
fn is_empty_or_a_picture(path: Path) -> Bool {
  var start = [u8(0); 4]
  size = io.open(path).read_at(0, edit start) catch _ { return false }
  size == 0 or start[..size] == "<svg".bytes
}

fn may_save_to(path: Path, plan_text: Str) -> Bool {
  stat = io.stat(path) else return true
  if stat.kind is not :file { return true }
  if not standard_streams.has(path.display()) { return is_empty_or_a_picture(path) }

  // A stream replaces nothing, but adding to the plan would spoil it.
  stat.size != plan_text.size or io.read(path) != plan_text.bytes
}

// Nothing else changes a file.
claim never uses files except [files.read, save_picture]

fn save_picture(svg: Str, path: Path, plan_text: Str) {
  claim before io.save_or_print(out, _) { out == path and may_save_to(path, _) returned true }
  claim never uses files except [files.read, io.save_or_print]

  {
    if not may_save_to(path, plan_text) {
      message = "\"{path.display()}\": it isn't a picture, so it wasn't replaced"
      fail Failure { problem: :cannot_write, message }
    }

    io.save_or_print(path, add => add(svg))
  } catch io.Error(e) {
    fail Failure { problem: :cannot_write, message: "{e}" }
  }
}

fn print_log(log: Str) {
  io.with_stdout(add => add(log)) catch e {
    fail Failure { problem: :cannot_write, message: "the log is incomplete: {e}" }
  }
}

// This fails with the exit codes that a log on standard output would.
fn print_log_to_stderr(log: Str) {
  :failed(reason) = Stderr.write(log) else return
  problem: Problem = if reason is :closed { :reader_left } else { :cannot_write }
  fail Failure { problem, message: "the log is incomplete: {reason}" }
}

fn run(options: Options) {
  // A picture has standard output to itself.
  claim if options.prints_picture() { print_log never called }
  claim never uses Stdout except [save_picture, print_log]

  text = read_text(options.plan.path())
  plan = reader.read_plan(text) catch reader.Mistake(mistake) {
    place = if mistake.line is some(line) { "line {line}: " } else { "" }
    fail Failure { problem: :bad_plan, message: "{place}{mistake.message}" }
  }

  study = Study(plan, options.show.ms(), options.search.ms(), options.from.ms(), options.skip_waits)
  if options.svg is some(file) { save_picture(picture.draw(study), file.path(), text) }
  log = tip_log.write(study, options.rhythm)
  if options.prints_picture() { print_log_to_stderr(log) } else { print_log(log) }
}

fn main() -> u8 {
  options = cli.read<Options>("buckets") catch e { return cli.report(e) }
  run(options) catch failure {
    return io.report(failure.problem.exit_code, "buckets: {system.unquoted_line(failure.message)}")
  }

  0
}
