// The ways that the command can fail, and the exit code for each.

pub table Problem | exit_code: u8 {
  bad_plan        | 1
  cannot_read     | 2
  cannot_write    | 3
  reader_left     | 141
}

pub data Failure { problem: Problem, message: Text }
