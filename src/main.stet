// The command line and the files. No other module reads or writes anything.
part folder_group

import cli
import error
import file_details
import file_trees
import io
import json
import system { OpenFile }
import unix { FileInfo, Metadata }
import ./account { Account }
import ./dataset { Dataset }
import ./expand
import ./follow { Follow, FollowNames }
import ./grouping { MaxReferences }
import ./limits { Limit }
import ./limits_file
import ./names { quoted, town_key, unknown_kind }
import ./remodel { remodel }
import ./rules { keeps_every_rule }
import ./sheet
import ./tables
import ./timetable { Approved }
import ./tolerance { Tolerance }
import ./tolerances_file

// Remodels prayer timetables as a few reference tables, with offsets and exceptions for each town.
type Command =
  | build(tables: TableFiles, Build)   // make a dataset from CSV files of approved tables
  | expand(dataset: cli.File, Expand)  // print the tables that a dataset.json stands for

type TableFiles = List<cli.File> where it.size > 0, "name at least one file of tables"

data Build {
  out: cli.File,                       // the folder to create
  tolerances: cli.File?,               // how far each time may move; without this, none may
  limits: cli.File?,                   // tighter limits for some times, towns and dates
  follow: FollowNames?,                // shift the first time by the same minutes as the second
  max_references: MaxReferences = 12,  // use at most N reference tables
}

data Expand {
  town: Text?,  // print only this town
}

Command is cli.Cli
Expand is cli.Cli { town as "--town NAME" }

Build is cli.Cli {
  out as "-o --out FOLDER"
  tolerances as "-t --tolerances FILE"
  limits as "--limits FILE"
  follow as "--follow TIME,TIME"
  max_references as "--max-references N"
}

// The ways that a run can fail. Each holds the message for the user.
type Failure = bad_input(Text) | file_trouble(Text)

// The claims on `build` and `save` cover all that's ever written.
claim never uses files except [read_text, save]
claim never uses save except [build]

fn bad_file(file: cli.File, mistake: sheet.Mistake) -> Failure {
  :bad_input("{file}:{mistake.line}: {mistake.message}")
}

fn read_text(file: cli.File) -> Text {
  claim if succeeds {
    any io.read_text(path, _) returned text { path == file.path() and text == result }
  }

  io.read_text(file.path()) catch e { fail Failure.file_trouble(e.unquoted()) }
}

fn read_tables(files: [cli.File]) -> Approved {
  claim before read_text(file) { files.get(read_text.calls.size) == file }
  claim if succeeds {
    texts_read().size == files.size and tables.is_read_from(result, texts_read())
  }

  var collector = tables.Collector.new()
  for at, file in files {
    invariant read_text.calls.size == at
    invariant collector.has_read(texts_read())

    spec texts = texts_read()
    text = read_text(file)
    prove texts_read() == texts + [text]
    collector.add_file(text) catch e { fail bad_file(file, e) }
  }

  collector.finish()
}

spec fn texts_read() -> List<Text> { read_text.calls.map(call => call.result else "") }

fn read_tolerances(given: cli.File?, kinds: [Text]) -> List<Tolerance> {
  claim if succeeds and given is none {
    result.size == kinds.size and result.all(each => each.earlier == 0 and each.later == 0)
  }

  claim if succeeds and given is some(file) {
    any read_text(named) returned text {
      named == file and tolerances_file.are_read_from(result, text, kinds)
    }
  }

  file = given else return kinds.map(_ => Tolerance {})
  text = read_text(file)
  tolerances_file.read(text, kinds) catch e { fail bad_file(file, e) }
}

// There are no limits only if no file is given.
fn read_limits(given: cli.File?, approved: Approved) -> List<Limit> {
  claim if succeeds and given is none { result.size == 0 }
  claim if succeeds and given is some(file) {
    any read_text(named) returned text {
      named == file and limits_file.are_read_from(result, text, approved)
    }
  }

  file = given else return []
  text = read_text(file)
  limits_file.read(text, approved) catch e { fail bad_file(file, e) }
}

fn read_follow(given: FollowNames?, kinds: [Text]) -> Follow? {
  claim if succeeds and given is none { result is none }
  claim if succeeds and given is some(names) {
    result is some(pair) and follow.is_read_from(pair, names, kinds)
  }

  names = try given
  follow.read(names, kinds) catch e {
    fail Failure.bad_input("--follow: {unknown_kind(quoted(e.name), kinds)}")
  }
}

// The folder appears whole or not at all, and never replaces one that has anything in it.
fn save(out: Path, remodeled: Dataset, account: Account) {
  claim never uses files except [files.read, file_trees.save_tree_with, keep_group, add_file]
  claim before file_trees.save_tree_with(to, options, _) {
    to == out and not options.replace_target
  }

  claim before add_file(_, _, _) { keep_group(out) returned _ }
  claim before add_file(_, name, text) {
    (name == "dataset.json" and json.try_decode<Dataset>(text) == remodeled)
      or (name == "changes.csv" and account.is_changes_csv(text))
      or (name == "exceptions.csv" and account.is_exceptions_csv(text))
      or (name == "towns.csv" and account.is_towns_csv(text))
      or (name == "compliance.csv" and account.has_limits() and account.is_compliance_csv(text))
  }

  options = system.TreeOptions {
    max_total_bytes: Size.largest(),
    mode: 0o666,
    allow_empty_target: true,
  }

  file_trees.save_tree_with(out, options, (edit folder) => {
    keep_group(out)
    add_file(edit folder, "dataset.json", remodeled.to_json())
    add_file(edit folder, "changes.csv", account.changes_csv())
    add_file(edit folder, "exceptions.csv", account.exceptions_csv())
    add_file(edit folder, "towns.csv", account.towns_csv())
    if account.has_limits() {
      add_file(edit folder, "compliance.csv", account.compliance_csv())
    }
  }) catch error.Error(e) {
    fail_if_owned_by_another(out, e)
    fail e
  }
}

fn add_file(edit folder: file_trees.TreeWriter, name: Str, text: Str) {
  folder.add_file(name, fill: add => add(text))
}

fn build(files: [cli.File], options: Build) {
  // What's saved keeps the rules for these files and options, and its account is about it.
  claim before save(out, saved, _) {
    out == options.out.path() and saved.references.size <= options.max_references
  }

  claim before save(_, saved, account) {
    any read_tables(named) returned approved {
      named == files and any read_tolerances(given, kinds) returned tolerances {
        given == options.tolerances
          and kinds == approved.kinds
          and any read_limits(limits_given, limited) returned limits {
            limits_given == options.limits
              and identical(limited, approved)
              and account.is_about(approved, limits, saved)
              and any read_follow(names, among) returned pair {
                names == options.follow
                  and among == approved.kinds
                  and keeps_every_rule(approved, tolerances, limits, pair, saved)
              }
          }
      }
    }
  }

  // No town's days are split between two spellings of its name.
  claim before save(_, saved, _) { saved.towns.all_distinct(town => town_key(town.name)) }

  // An app that follows README.md then finds the times that those rules are about.
  claim before save(_, saved, _) { saved.towns.all(town => town.has_offsets_by_date()) }
  claim if succeeds { save returned _ }

  // What's printed is the summary of the account that was saved.
  claim if succeeds {
    any save(_, _, account) returned _ { io.printed() == account.summary() + "\n" }
  }

  approved = read_tables(files)
  tolerances = read_tolerances(options.tolerances, approved.kinds)
  limits = read_limits(options.limits, approved)
  pair = read_follow(options.follow, approved.kinds)
  remodeled = remodel(approved, tolerances, limits, pair, options.max_references)
  account = Account.new(approved, limits, remodeled)
  save(options.out.path(), remodeled, account) catch e {
    fail Failure.file_trouble("can't create {options.out}: {e}")
  }

  io.with_stdout(add => add("{account.summary()}\n")) catch e {
    fail Failure.file_trouble("{options.out} was created, but its summary was lost: {e}")
  }

  if pair is some(both) { warn_if_frozen(both, tolerances, approved.kinds) }
}

// The times are still right, but the publisher's tolerance for the pair has gone unused.
fn warn_if_frozen(pair: Follow, tolerances: [Tolerance], kinds: [Text]) {
  if not tolerance.is_wasted(tolerances, pair) { return }

  named = "{kinds[pair.follower]} and {kinds[pair.leader]}"
  message = "{named} have no tolerance in the same direction, so with --follow neither moves"
  Log.line("prayer-offsets: warning: {system.unquoted_line(message)}")
}

fn print_tables(file: cli.File, options: Expand) {
  source = read_text(file)
  expanded = expand.tables_csv(source, options.town) catch problem {
    fail Failure.bad_input(match problem {
      :damaged(reason) => "{file} is damaged: {reason}"
      :no_such_town(name) => "{file} has no town named {name}"
    })
  }

  io.with_stdout(add => add(expanded)) catch e {
    fail Failure.file_trouble("the output is incomplete: {e}")
  }
}

fn run(command: Command) {
  match command {
    :build(files, options) => build(files, options)
    :expand(file, options) => print_tables(file, options)
  }
}

fn print_failure(exit_code: u8, message: Str) -> u8 {
  io.report(exit_code, "prayer-offsets: {system.unquoted_line(message)}")
}

fn main() -> u8 {
  command = cli.read<Command>("prayer-offsets", reject_repeats: true) catch e {
    return cli.report(e)
  }

  run(command) catch failure {
    return match failure {
      :bad_input(message) => print_failure(1, message)
      :file_trouble(message) => print_failure(2, message)
    }
  }

  0
}
