// These tests run the real main on a simulated machine.
import server/scenarios { CommandResult, run_command, write_file }

const approved_csv = """
  town,date,subuh,maghrib
  Bogor,2027-01-01,04:18,18:13
  Solo,2027-01-01,04:01,17:58

  """

fn with_tool(scene: fn()) {
  scenarios.run(main, autostart: false, files: [("tables.csv", approved_csv)], scene)
}

fn refusal(exit_code: Int, message: Str) -> CommandResult {
  CommandResult { exit_code, stderr: "prayer-offsets: {message}\n" }
}

test "the tables are read" with scenarios {
  with_tool(() => {
    expect run_command("build tables.csv") == CommandResult { stdout: "Read 2 towns.\n" }
  })
}

test "a mistake in a table is reported with its file and line" with scenarios {
  with_tool(() => {
    write_file("more.csv", "town,date,subuh,maghrib\nSolo,2027-01-01,04:01,17:58\n")
    expect run_command("build tables.csv more.csv")
      == refusal(1, "more.csv:2: Solo already has a row for 2027-01-01")
    expect run_command("build absent.csv") == refusal(2, "absent.csv: no such file or folder")
  })
}
