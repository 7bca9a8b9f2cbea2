// How a command ends: its exit codes, and the failure that stops it early.
import io
import system
import ../compare { Desync }

pub const clean: u8 = 0
pub const desync: u8 = 1
pub const short: u8 = 1  // A fit found a field with fewer bits than its need.
pub const bad_input: u8 = 2
pub const output_lost: u8 = 3

pub spec fn code_for(found: Desync?) -> u8 {
  if found is none { clean } else { desync }
}

pub data Failure { exit_code: u8, message: Text }

pub fn Failure.bad_input(take message: Text) -> Failure {
  Failure { exit_code: bad_input, message }
}

pub fn Failure.output_lost(take message: Text) -> Failure {
  Failure { exit_code: output_lost, message }
}

// Says what went wrong, and returns the exit code for it.
pub fn complain(failure: Failure) -> u8 {
  io.report(failure.exit_code, "desync: {system.unquoted_line(failure.message)}")
}
