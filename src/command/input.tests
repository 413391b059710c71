// The files and options that the command accepts.
import tasks
import server/scenarios { run_command }
import ../analysis
import ../made_up
import ../main { case_file, expect_report, tiny, with_tool }
import ../report
import ../standards { lenient }
import ../study

test "reads a file or standard input" with scenarios {
  with_tool(() => {
    expect run_command("tiny.csv -n prior").stdout.contains("Participants: 1 of 2 children\n")
    expect run_command("- -n prior", input: tiny) == run_command("tiny.csv -n prior")
  })
}

test "the columns can have other names" with scenarios {
  with_tool(() => {
    renamed = tiny.replace("id,school,joined,prior,outcome", "pupil,site,club,prior,mark")
    expect run_command(
      "- -n prior --id pupil --school site --joined club --outcome mark",
      input: renamed,
    ) == run_command("tiny.csv -n prior")
  })
}

test "a spreadsheet's export is read, with its own headings and ways to say yes" with scenarios {
  columns = "--id Pupil --school Site --joined 'In club' --outcome Mark"
  options = "{columns} --number prior --category lunch --min-pairs 6"
  with_tool(() => expect_report(case_file("exported.csv"), options, "exported.txt", 0))
}

test "a column of zeros is accepted, and so is a tiny value among ordinary ones" with scenarios {
  options = "-n z -n moves --min-pairs 6"
  with_tool(() => expect_report(case_file("zeros.csv"), options, "zeros.txt", 0))
}

test "damaged input is refused or analyzed, with no panic or hang" (position: u16, new_byte: u8?) {
  var input = copy made_up.csv_of(made_up.rows(1, 60, effect: 4.0)).bytes
  index = Int(position) % input.size
  if new_byte is some(byte) { input[index] = byte } else { input.truncate(index) }
  _ = tasks.isolated(limits: tasks.Limits { cpu: :total(5s), memory: 1 << 28 }, () => {
    damaged = study.parse(input.utf8_lossy(), made_up.columns) catch _ { return 0 }
    report.of_analysis(damaged.roster, analysis.analyze(damaged, lenient), lenient).size
  })
}
