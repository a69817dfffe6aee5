// What `expand` prints, and what it refuses.
import server/scenarios { CommandResult, read_file, run_command, write_file }
import ./main { approved_csv, refusal, with_tool }

test "with no tolerances, expand gives back the approved file" with scenarios {
  with_tool(() => {
    expect run_command("build tables.csv -o out").exit_code == 0
    expect run_command("expand out/dataset.json") == CommandResult { stdout: approved_csv }
    expect run_command("expand out/dataset.json --town Solo").stdout.lines().size == 5
    expect run_command("expand out/dataset.json --town Medan")
      == refusal(1, "out/dataset.json has no town named Medan")
    expect run_command("expand tables.csv").stderr.contains("tables.csv is damaged")
  })
}

test "expand prints nothing if a later town is damaged, unless it's left out" with scenarios {
  with_tool(() => {
    expect run_command("build tables.csv -o out").exit_code == 0
    saved = read_file("out/dataset.json") else ""
    write_file("bad.json", saved.replace(`"Solo","reference":0`, `"Solo","reference":7`))
    expect run_command("expand bad.json")
      == refusal(1, "bad.json is damaged: Solo has no reference")
    expect run_command("expand bad.json --town bogor").stdout.lines() == approved_csv.lines()[..6]
  })
}
