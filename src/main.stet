// The command line and the files. No other module reads or writes anything.
import cli
import file_trees
import io
import system
import ./account { Account }
import ./dataset { Dataset }
import ./expand
import ./grouping { ReferenceLimit }
import ./remodel { remodel }
import ./sheet
import ./tables
import ./timetable { Approved }
import ./tolerance { Tolerance }

// Remodels prayer timetables as a few reference tables, with offsets and exceptions for each town.
type Command =
  | build(tables: TableFiles, Build)   // make a dataset from CSV files of approved tables
  | expand(dataset: cli.File, Expand)  // print the tables that a dataset.json stands for

type TableFiles = List<cli.File> where it.size > 0, "name at least one file of tables"

data Build {
  out: cli.File,                        // the folder to create
  tolerances: cli.File?,                // how far each time may move; without this, none may
  max_references: ReferenceLimit = 12,  // use at most N reference tables
}

data Expand {
  town: Text?,  // print only this town
}

Command is cli.Cli
Expand is cli.Cli { town as "--town NAME" }

Build is cli.Cli {
  out as "-o --out FOLDER"
  tolerances as "-t --tolerances FILE"
  max_references as "--max-references N"
}

// The ways that a run can fail. Each holds the message for the user.
type Failure = bad_input(Text) | file_trouble(Text)

fn bad_file(file: cli.File, mistake: sheet.Mistake) -> Failure {
  :bad_input("{file}:{mistake.line}: {mistake.message}")
}

fn read_text(file: cli.File) -> Text {
  claim if succeeds {
    any io.read_text(path, _) returned text { path == file.path() and text == result }
  }

  io.read_text(file.path()) catch e { fail Failure.file_trouble(e.unquoted()) }
}

fn read_tables(files: [cli.File]) -> Approved {
  claim before read_text(file) { files.get(read_text.calls.size) == file }
  claim if succeeds {
    texts_read().size == files.size and tables.is_read_from(result, texts_read())
  }

  var collector = tables.Collector.new()
  for at, file in files {
    invariant read_text.calls.size == at
    invariant collector.has_read(texts_read())

    spec texts = texts_read()
    text = read_text(file)
    prove texts_read() == texts + [text]
    collector.add_file(text) catch e { fail bad_file(file, e) }

    // Without these steps, the proof takes a long search.
    prove texts_read().last() == text and texts_read()[..texts.size] == texts
    prove collector.rows == tables.rows_below_headers(texts_read())
  }

  collector.finish()
}

spec fn texts_read() -> List<Text> { read_text.calls.map(call => call.result else "") }

fn read_tolerances(given: cli.File?, kinds: [Text]) -> List<Tolerance> {
  claim if succeeds and given is none {
    result.size == kinds.size and result.all(each => each.earlier == 0 and each.later == 0)
  }

  claim if succeeds and given is some(file) {
    any read_text(named) returned text {
      named == file and tolerance.are_read_from(result, text, kinds)
    }
  }

  file = given else return kinds.map(_ => Tolerance {})
  text = read_text(file)
  tolerance.read(text, kinds) catch e { fail bad_file(file, e) }
}

// The folder appears whole or not at all, and never replaces one that has anything in it.
fn save(out: Path, remodeled: Dataset, account: Account) {
  options = system.TreeOptions {
    max_total_bytes: Size.largest(),
    mode: 0o666,
    allow_empty_target: true,
  }

  file_trees.save_tree_with(out, options, (edit folder) => {
    folder.add_file("dataset.json", fill: add => add(remodeled.to_json()))
    folder.add_file("changes.csv", fill: add => add(account.changes_csv()))
    folder.add_file("exceptions.csv", fill: add => add(account.exceptions_csv()))
    folder.add_file("towns.csv", fill: add => add(account.towns_csv()))
  })
}

fn build(files: [cli.File], options: Build) {
  approved = read_tables(files)
  tolerances = read_tolerances(options.tolerances, approved.kinds)
  remodeled = remodel(approved, tolerances, options.max_references)
  account = Account.new(approved, remodeled)
  save(options.out.path(), remodeled, account) catch e {
    fail Failure.file_trouble("can't create {options.out}: {e}")
  }

  Console.print(account.summary())
}

fn print_tables(file: cli.File, options: Expand) {
  source = read_text(file)
  expanded = expand.tables_csv(source, options.town) catch problem {
    fail Failure.bad_input(match problem {
      :damaged(reason) => "{file} is damaged: {reason}"
      :no_such_town(name) => "{file} has no town named {name}"
    })
  }

  io.with_stdout(add => add(expanded)) catch e {
    fail Failure.file_trouble("the output is incomplete: {e}")
  }
}

fn run(command: Command) {
  match command {
    :build(files, options) => build(files, options)
    :expand(file, options) => print_tables(file, options)
  }
}

fn report(exit_code: u8, message: Str) -> u8 {
  io.report(exit_code, "prayer-offsets: {system.unquoted_line(message)}")
}

fn main() -> u8 {
  command = cli.read<Command>("prayer-offsets") catch e { return cli.report(e) }
  run(command) catch failure {
    return match failure {
      :bad_input(message) => report(1, message)
      :file_trouble(message) => report(2, message)
    }
  }

  0
}
