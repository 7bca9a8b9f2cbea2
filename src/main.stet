// desync: finds the field that a snapshot layout saves wrongly, by rewinding and replaying a game.
import cli
import io
import system
import ./layout_file

// Finds the field that a snapshot layout saves wrongly, by rewinding and replaying a game.
type Command =
  | layout  // print a layout that saves everything, for you to edit

Command is cli.Cli

// The ways that a command can fail. Each holds the message for the user.
type Failure = output_lost(Text)

fn print(text: Str) {
  io.write_stdout(text) catch error { fail Failure.output_lost("output was lost: {error}") }
}

fn run(command: Command) -> u8 {
  match command {
    :layout => print(layout_file.template())
  }

  0
}

fn main() -> u8 {
  command = cli.read<Command>("desync") catch error { return cli.report(error) }
  run(command) catch failure {
    (exit_code, message) = match failure {
      :output_lost(message) => (u8(3), message)
    }

    io.report(exit_code, "desync: {system.unquoted_line(message)}")
  }
}
