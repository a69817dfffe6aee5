// How towns' names are told apart, and how they're written.
import csv
import server/scenarios { CommandResult, read_file, run_command, write_file }
import ./main { Summary, approved_csv, refusal, success, with_tool }

test "similar names are different towns, and a period of one day gives both dates" with scenarios {
  var source = "town,date,subuh,maghrib\n"
  for at, town in ["Kab. Bandung", "Kota Bandung", "Ende", "Énde", "Zona 1", "Zona 2"] {
    source.add("{town},2027-01-01,04:{15 + at},18:{12 + at}\n")
  }

  with_tool(() => {
    write_file("similar.csv", source)
    expect run_command("build similar.csv -o out --max-references 1") == success(Summary {
      towns: 6,
      ranges: 12,
      changed: "0 of 12",
      period: "2027-01-01 to 2027-01-01",
    })
  })
}

test "a town that's spelled two ways is refused, and doesn't become two towns" with scenarios {
  (first, second, complaint) = each(
    ("Banda Aceh", "Banda  Aceh", `"Banda  Aceh" was spelled "Banda Aceh" earlier`),
    ("Banda Aceh", "Banda\u{a0}Aceh", `"Banda<U+00A0>Aceh" was spelled "Banda Aceh" earlier`),
    ("So\u{200b}lo", "Solo", `"Solo" was spelled "So<U+200B>lo" earlier`),
    ("Ma'rang", "Ma’rang", `"Ma’rang" was spelled "Ma'rang" earlier`),
    ("Pare-Pare", "Parepare", `"Parepare" was spelled "Pare-Pare" earlier`),
  )

  start = "town,date,subuh\n{first},2027-01-01,05:24\nBogor,2027-01-01,04:18\n"
  with_tool(() => {
    write_file("both.csv", start + "{second},2027-01-02,05:25\n{first},2027-01-03,05:25\n")
    expect run_command("build both.csv -o out") == refusal(1, "both.csv:4: {complaint}")

    write_file("one.csv", start)
    write_file("other.csv", "town,date,subuh\n{second},2027-02-01,05:35\n")
    expect run_command("build one.csv other.csv -o out") == refusal(1, "other.csv:2: {complaint}")
    expect read_file("out/dataset.json") is none
  })
}

test "a ditto mark in quotes doesn't become a town" with scenarios {
  with_tool(() => {
    write_file("ditto.csv", "town,date,subuh\nSolo,2027-01-01,03:58\n\"\"\"\",2027-01-02,03:59\n")
    expect run_command("build ditto.csv -o out")
      == refusal(1, `ditto.csv:3: the town """ has no letter or digit`)
    expect read_file("out/dataset.json") is none
  })
}

test "an odd name is kept as it is, and only guarded in the account" with scenarios {
  source = "town,date,subuh\n=Bau-Bau,2027-01-01,04:30\n\"Solo, \"\"Kota\"\"\",2027-01-01,04:01\n"
  with_tool(() => {
    write_file("odd.csv", source)
    expect run_command("build odd.csv -o out").exit_code == 0
    expect run_command("expand out/dataset.json") == CommandResult { stdout: source }
    expect csv.rows(read_file("out/towns.csv") else "", ',').map(row => row[..2].join("|"))
      == ["town|reference", "'=Bau-Bau|'=Bau-Bau", "Solo, \"Kota\"|'=Bau-Bau"]
  })
}

test "an older dataset with names that only look alike still opens, as two towns" with scenarios {
  with_tool(() => {
    expect run_command("build tables.csv -o out").exit_code == 0
    write_file("old.json", (read_file("out/dataset.json") else "").replace("Solo", "Bo-gor"))
    expect run_command("expand old.json").stdout == approved_csv.replace("Solo", "Bo-gor")
    expect run_command("expand old.json --town bogor").stdout.lines() == approved_csv.lines()[..6]
    expect run_command("expand old.json --town Bog-or").exit_code == 1
  })
}
