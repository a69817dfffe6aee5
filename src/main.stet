// The command line and the files. No other module reads or writes anything.
import cli
import io
import system
import ./tables
import ./timetable { Approved }

// Remodels prayer timetables as a few reference tables, with offsets and exceptions for each town.
type Command =
  | build(tables: TableFiles)  // read the approved tables

type TableFiles = List<cli.File> where it.size > 0, "name at least one file of tables"

Command is cli.Cli

// The ways that a run can fail. Each holds the message for the user.
type Failure = bad_input(Text) | file_trouble(Text)

fn read_text(file: cli.File) -> Text {
  io.read_text(file.path()) catch e { fail Failure.file_trouble(e.unquoted()) }
}

fn read_tables(files: [cli.File]) -> Approved {
  var collector = tables.Collector.new()
  for file in files {
    text = read_text(file)
    collector.add_file(text) catch e { fail Failure.bad_input("{file}:{e.line}: {e.message}") }
  }

  collector.finish()
}

fn run(command: Command) {
  match command {
    :build(files) =>
      Console.print("Read {read_tables(files).tables.size.with_noun("town", "towns")}.")
  }
}

fn report(exit_code: u8, message: Str) -> u8 {
  io.report(exit_code, "prayer-offsets: {system.unquoted_line(message)}")
}

fn main() -> u8 {
  command = cli.read<Command>("prayer-offsets") catch e { return cli.report(e) }
  run(command) catch failure {
    return match failure {
      :bad_input(message) => report(1, message)
      :file_trouble(message) => report(2, message)
    }
  }

  0
}
