// These tests run the real main on a simulated machine.
import tasks
import server/scenarios { CommandResult, check_all_or_nothing, read_file, run_command, write_file }
import ./made_up { Row }

const club: [u8] = embed "../examples/club.csv"
const club_report: [u8] = embed "../examples/club.txt"
const club_columns = "-n prior_score -n absences -c grade -c lunch"

const tiny = "id,school,joined,prior,outcome\na,Oak,yes,1,5\nb,Oak,no,1,3\n"

fn with_tool(scene: fn()) {
  scenarios.run(main, autostart: false, files: [("tiny.csv", tiny)], scene)
}

fn refusal(message: Str) -> CommandResult {
  CommandResult { exit_code: 2, stderr: "pairup: {message}\n" }
}

test "reads a file or standard input" with scenarios {
  with_tool(() => {
    expect run_command("tiny.csv -n prior").stdout.contains("Participants: 1 of 2 children\n")
    expect run_command("- -n prior", input: tiny) == run_command("tiny.csv -n prior")
  })
}

test "input that can't be used is refused with a reason" with scenarios {
  with_tool(() => {
    expect run_command("x -n prior") == refusal("\"x\": no such file or folder")
    expect run_command("tiny.csv -n age") == refusal("there's no column named age")
    expect run_command("tiny.csv -n outcome") == refusal("column outcome is used for two things")
    expect run_command("- -n prior", input: tiny + "c,Oak,maybe,1,2\n")
      == refusal("line 4, column joined: expected yes or no, true or false, or 1 or 0")
    expect run_command("- -n prior", input: tiny + "c,Oak\n")
      == refusal("line 4: a row has a different number of cells than the header")

    write_file("latin.csv", [u8(0xe9)])
    expect run_command("latin.csv -n prior") == refusal("the file isn't UTF-8 text")
  })
}

test "a background column has to be named" with scenarios {
  with_tool(() => {
    run = run_command("tiny.csv")
    expect run.exit_code == 2 and run.stderr.contains("name a background column")
  })
}

test "the standard can't be set so low that it means nothing" with scenarios {
  with_tool(() => {
    run = run_command(
      "tiny.csv -n prior " + each("--max-gap 0.26", "--max-gap -1", "--min-pairs 5")
    )
    expect run.exit_code == 2 and run.stdout == "" and run.stderr.contains("must be")
  })
}

test "the example's report" with scenarios {
  with_tool(() => {
    write_file("club.csv", club)
    expect run_command("club.csv {club_columns}")
      == CommandResult { stdout: club_report.utf8_lossy() }
  })
}

test "the columns can have other names" with scenarios {
  with_tool(() => {
    renamed = tiny.replace("id,school,joined,prior,outcome", "pupil,site,club,prior,mark")
    expect run_command(
      "- -n prior --id pupil --school site --joined club --outcome mark",
      input: renamed,
    ) == run_command("tiny.csv -n prior")
  })
}

test "a withheld report exits with 1, and is the same whatever the outcomes are" with scenarios {
  rows = made_up.rows(1, 300, effect: 4.0)
  changed = rows.map(row => Row { ..row, outcome: "7" })
  arguments = "- -n prior -n absences -c lunch " + each("--max-gap 0", "--min-pairs 200")
  with_tool(() => {
    run = run_command(arguments, input: made_up.csv_of(rows))
    expect run.exit_code == 1 and run.stdout.contains("The effect estimate is withheld")
    expect run_command(arguments, input: made_up.csv_of(changed)) == run
  })
}

test "damaged input is refused or analyzed, with no panic or hang" (position: u16, new_byte: u8?) {
  var input = copy made_up.csv_of(made_up.rows(1, 60, effect: 4.0)).bytes
  index = Int(position) % input.size
  if new_byte is some(byte) { input[index] = byte } else { input.truncate(index) }
  _ = tasks.isolated(limits: tasks.Limits { cpu: :total(5s), memory: 1 << 28 }, () => {
    damaged = study.parse(input.utf8_lossy(), made_up.columns) catch _ { return 0 }
    lenient = Standard { max_gap: 0.25, min_pairs: 6 }
    report.of_analysis(damaged.roster, analysis.analyze(damaged, lenient), lenient).size
  })
}

test "--pairs writes a row for each participant, and leaves the report as it was" with scenarios {
  with_tool(() => {
    write_file("club.csv", club)
    expect run_command("club.csv {club_columns} --pairs pairs.csv").stdout
      == club_report.utf8_lossy()
    pairs = read_file("pairs.csv") else panic("the file was written")
    expect pairs.lines().size == 1 + 178 and pairs.count(",paired\n") == 149
  })
}

test "--pairs can't overwrite the input" with scenarios {
  with_tool(() => {
    expect run_command("tiny.csv -n prior --pairs ./tiny.csv")
      == refusal("--pairs would overwrite the input")
    expect read_file("tiny.csv") == tiny
  })
}

test "a pairs file that can't be written is an error" with scenarios {
  with_tool(() => {
    run = run_command("tiny.csv -n prior --pairs missing/pairs.csv")
    expect run.exit_code == 3 and run.stderr.contains("output was lost")
  })
}

test "whatever fails, the pairs file is the old one or the new one" with scenarios {
  with_tool(() => {
    write_file("pairs.csv", "old")
    write_file("study.csv", made_up.csv_of(made_up.rows(1, 200, effect: 4.0)))
    check_all_or_nothing("study.csv -n prior --min-pairs 6 --pairs pairs.csv")
  })
}
