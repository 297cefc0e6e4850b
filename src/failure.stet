// How a command stops early: with a message for the artist, and an exit code.

pub table Trouble | exit_code: u8 {
  cannot_compile  | 1
  bad_input       | 2
  lost_output     | 3
}

pub data Failure { trouble: Trouble, message: Text }

pub fn stop(trouble: Trouble, message: Str) -> never fails Failure {
  fail Failure { trouble, message }
}
