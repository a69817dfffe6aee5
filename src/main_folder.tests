// The `--out` folder gets all its files or none, replaces nothing and keeps its group.
import file_details
import io
import server/scenarios {
  CommandResult, check_all_or_nothing, check_concurrent, read_file, run_command, write_file,
}
import ./main { approved_csv, limits_header, refusal, with_tool }

test "nothing that exists is replaced" with scenarios {
  with_tool(() => {
    expect run_command("build tables.csv -o out").exit_code == 0
    first = read_file("out/dataset.json")
    expect run_command("build tables.csv -t tolerances.csv -o out")
      == refusal(2, "can't create out: it already exists")
    expect read_file("out/dataset.json") == first

    expect run_command("build tables.csv -o tables.csv").exit_code == 2
    expect read_file("tables.csv") == approved_csv
  })
}

test "a folder that exists is used only if it's empty" with scenarios {
  with_tool(() => {
    write_file("mine/notes.txt", "keep this")
    expect run_command("build tables.csv -o mine")
      == refusal(2, "can't create mine: it already exists")
    expect read_file("mine/notes.txt") == "keep this" and read_file("mine/dataset.json") is none

    scenarios.main_host().edit_disk(disk => { _ = disk.files.swap_remove("mine/notes.txt") })
    expect run_command("build tables.csv -o mine").exit_code == 0
    expect read_file("mine/towns.csv") is not none
  })
}

test "whatever fails, the folder is whole or absent" with scenarios {
  with_tool(() => check_all_or_nothing("build tables.csv -t tolerances.csv -o out"))
}

test "whatever fails, compliance.csv is written with the other files or not at all" with scenarios {
  with_tool(() => {
    write_file("limits.csv", limits_header + "subuh,0,0,Solo,*,*\n")
    check_all_or_nothing("build tables.csv -t tolerances.csv --limits limits.csv -o out")
  })
}

test "two builds into one folder don't mix their files" with scenarios {
  with_tool(() => {
    check_concurrent("build tables.csv -t tolerances.csv -o out", "build tables.csv -o out", busy: [
      "busy",
    ])
  })
}

fn make_folder(path: Path, mode: Int, group: Int, user: Int? = none) {
  scenarios.main_host().run_function(() => {
    {
      file_details.make_folder(path, 0o700)
      file_details.chown(path, user, group)
      file_details.chmod(path, mode)
      io.sync(path)
    } catch e {
      panic("{e}")
    }
  })
}

fn mode_and_group(path: Path) -> (Int, Int)? {
  scenarios.main_host().run_function(() => {
    found = file_details.metadata(path, follow: false) catch e { panic("{e}") }
    found.map(each => (each.mode, each.group))
  })
}

test "an empty folder keeps its group, and its files get the group that any file there would"
    with scenarios {
  (parent_mode, parent_group) = (each(0o755, 0o2755), each(0, 50))
  (mode, group) = (each(0o700, 0o750, 0o2750), each(0, 50, 60))
  with_tool(() => {
    make_folder("all", parent_mode, parent_group)
    make_folder("all/out", mode, group)
    write_file("limits.csv", limits_header + "*,0,0,*,*,*\n")
    expect run_command("build tables.csv --limits limits.csv -o all/out").exit_code == 0
    expect mode_and_group("all/out") == (mode, group)
    for name in ["dataset.json", "changes.csv", "exceptions.csv", "towns.csv", "compliance.csv"] {
      expect mode_and_group("all/out/{name}") == (0o644, if mode == 0o2750 { group } else { 0 })
    }
  })
}

fn group_refusal(out: Str) -> CommandResult {
  reason = "its group and setgid bit can't be kept, so name a new folder inside it"
  refusal(2, "can't create {out}: {reason}")
}

test "a folder whose group isn't mine is refused and left as it was, whoever owns it"
    with scenarios {
  (mode, owner) = (each(0o770, 0o2770), each(1000, 2000))
  with_tool(() => {
    make_folder("out", mode, 50, owner)
    scenarios.main_host().edit_disk(disk => { disk.user = 1000 })
    expect run_command("build tables.csv -o out") == group_refusal("out")
    expect mode_and_group("out") == (mode, 50) and read_file("out/dataset.json") is none

    // test/shared_folder.sh checks this one's group, since this disk passes on no setgid bit.
    expect run_command("build tables.csv -o out/new").exit_code == 0
    expect run_command("build tables.csv -o out")
      == refusal(2, "can't create out: it already exists")
  })
}

test "with the longest name, an ordinary folder works, and a group's is refused" with scenarios {
  name = "a".repeat(255)
  with_tool(() => {
    make_folder("./{name}", 0o750, 0)
    expect run_command("build tables.csv -o {name}").exit_code == 0

    make_folder("./{name}/{name}", 0o2750, 50)
    expect run_command("build tables.csv -o {name}/{name}") == group_refusal("{name}/{name}")
  })
}

test "what a killed build left behind, even if it's been opened up, can't cost a folder its group"
    with scenarios {
  with_tool(() => {
    make_folder("out", 0o2750, 50)
    make_folder(".partial-tree-of-out", each(0o700, 0o755), 0)
    if each(false, true) {
      make_folder(".partial-tree-of-out/.partial-tree-1", 0o755, 0)
    }

    if each(false, true) { write_file(".partial-tree-of-out/.partial-tree-lock", "") }

    expect run_command("build tables.csv -o out").exit_code == 0
    expect mode_and_group("out") == (0o2750, 50)
    expect mode_and_group("out/dataset.json") == (0o644, 50)
  })
}

test "whatever fails, a group's folder is whole or empty, and keeps its group" with scenarios {
  with_tool(() => {
    make_folder("out", 0o2750, 50)
    check_all_or_nothing("build tables.csv -o out")
    expect mode_and_group("out") == (0o2750, 50)
    expect mode_and_group("out/dataset.json") is none | some((0o644, 50))
  })
}
