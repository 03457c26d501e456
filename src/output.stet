// Saves the picture and prints the log. This decides which files may be replaced, and which stream
// gets what.
import io
import unix { Stderr }
import ./failure { Failure, Problem }

const standard_output: List<Text> = ["/dev/stdout", "/dev/fd/1", "/proc/self/fd/1"]
const standard_error: List<Text> = ["/dev/stderr", "/dev/fd/2", "/proc/self/fd/2"]

// These are written in order, like a pipe, even if the shell has pointed them at a file.
const standard_streams = standard_output + standard_error

// A file that can't be read might hold anything.
fn is_empty_or_a_picture(path: Path) -> Bool {
  var start = [u8(0); 4]
  size = io.open(path).read_at(0, edit start) catch _ { return false }
  size == 0 or start[..size] == "<svg".bytes
}

fn may_save_to(path: Path, plan_text: Str) -> Bool {
  stat = io.stat(path) else return true
  if stat.kind is not :file { return true }
  if not standard_streams.has(path.display()) { return is_empty_or_a_picture(path) }

  // A stream replaces nothing, but adding to the plan would spoil it.
  stat.size != plan_text.size or io.read(path) != plan_text.bytes
}

pub fn save_picture(svg: Str, path: Path, plan_text: Str) {
  claim before io.save_or_print(out, _) { out == path and may_save_to(path, _) returned true }
  claim never uses files except [files.read, io.save_or_print]

  {
    if not may_save_to(path, plan_text) {
      message = "\"{path.display()}\": it isn't a picture, so it wasn't replaced"
      fail Failure { problem: :cannot_write, message }
    }

    io.save_or_print(path, add => add(svg))
  } catch io.Error(e) {
    fail Failure { problem: :cannot_write, message: "{e}" }
  }
}

// Whether the picture is being sent to standard output. Its path is none if there's no picture.
pub fn is_standard_output(picture: Path?) -> Bool {
  picture is some(path) and standard_output.has(path.display())
}

pub fn print_log(log: Str, picture: Path?) {
  // A picture has standard output to itself.
  claim if is_standard_output(picture) { io.with_stdout never called }
  claim never uses Stdout except [io.with_stdout]

  if not is_standard_output(picture) {
    io.with_stdout(add => add(log)) catch e { fail lost_log(:cannot_write, "{e}") }
  } else if Stderr.write(log) is :failed(reason) {
    // These are the exit codes that standard output would give.
    fail lost_log(if reason is :closed { :reader_left } else { :cannot_write }, "{reason}")
  }
}

fn lost_log(problem: Problem, reason: Str) -> Failure {
  Failure { problem, message: "the log is incomplete: {reason}" }
}
