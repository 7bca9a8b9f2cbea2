// Prints to standard output, and notices when that's lost.
import io
import ./exit { Failure }

pub fn print(text: Str) {
  io.write_stdout(text) catch error { fail Failure.output_lost("output was lost: {error}") }
}

// Returns whether the text was printed. If it wasn't, standard error says why.
pub fn try_print(text: Str) -> Bool {
  print(text) catch failure {
    _ = exit.complain(failure)
    return false
  }

  true
}
