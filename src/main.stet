// desync: finds the field that a snapshot layout saves wrongly, by rewinding and replaying a game.
must only panic explicitly

import cli
import io
import ./commands/console { print }
import ./commands/exit
import ./commands/fit as fit_command { FitOptions }
import ./commands/hunt as hunt_command { HuntOptions }
import ./commands/out_file
import ./commands/replay as replay_command
import ./hunt
import ./layout_file
import ./shrink

// No file is written unless it was just found not to be the one that the report goes to.
claim never uses files except [files.read, io.save_or_print]

claim before io.save_or_print(out, _) {
  if out is some(path) { last io.is_same_file(path, out_file.stdout()) returned false }
}

// Finds the field that a snapshot layout saves wrongly, by rewinding and replaying a game.
type Command =
  | layout                               // print a layout that saves everything, for you to edit
  | hunt(layout: cli.File, HuntOptions)  // check a layout on many made-up matches
  | fit(layout: cli.File, FitOptions)    // give each field the width that a hunt needs
  // check a layout on one match, such as a reproduction
  | replay(layout: cli.File, inputs: cli.File)

Command is cli.Cli

fn print_template() -> u8 {
  print(layout_file.template())
  exit.clean
}

fn run() -> u8 {
  command = cli.read<Command>("desync", prints_help: false) catch error {
    if error.reason is not :help { return cli.report(error) }
    for line in error.help { print("{line}\n") }
    return exit.clean
  }

  match command {
    :layout => print_template()
    :hunt(layout, options) => hunt_command.run(layout, options)
    :fit(layout, options) => fit_command.run(layout, options)
    :replay(layout, inputs) => replay_command.run(layout, inputs)
  }
}

fn main() -> u8 {
  claim never panics except [hunt.total, shrink.as_cost]

  // The program exits with the code that its command returns.
  claim if last hunt_command.run returned code { result == code }
  claim if last fit_command.run returned code { result == code }
  claim if last replay_command.run returned code { result == code }

  run() catch failure { exit.complain(failure) }
}
