// What --pairs writes, and what it may replace.
import server/scenarios {
  CommandResult, check_all_or_nothing, read_file, read_file_bytes, run_command, write_file,
}
import ../made_up
import ../main {
  case_file, club, club_columns, club_report, expect_report, read_pairs, six_twins, tiny, with_tool,
}

const pairs_header = "school,participant,likelihood,match,match_likelihood,status"
const earlier_pairs = pairs_header + "\nOak,p9,0.5000,n9,0.5000,paired\n"

test "--pairs writes a row for each participant, and leaves the report as it was" with scenarios {
  with_tool(() => {
    write_file("club.csv", club)
    expect run_command("club.csv {club_columns} --pairs pairs.csv").stdout
      == club_report.utf8_lossy()
    pairs = read_file("pairs.csv") else panic("the file was written")
    expect pairs.lines().size == 1 + 178 and pairs.count(",paired\n") == 146
  })
}

test "a paired id that a spreadsheet would run as a formula is marked" with scenarios {
  input = case_file("formula_id.csv")
  with_tool(() => expect_report(input, "-n prior --pairs /dev/stdout", "formula_id.txt", 1))
}

test "--pairs can't overwrite the input" with scenarios {
  with_tool(() => {
    expect run_command("tiny.csv -n prior --pairs ./tiny.csv")
      == CommandResult { exit_code: 2, stderr: "pairup: --pairs would overwrite the input\n" }
    expect read_file("tiny.csv") == tiny
  })
}

test "--pairs can't overwrite an input that came through a pipe" with scenarios {
  with_tool(() => {
    write_file("club.csv", six_twins())
    run = run_command("- -n prior --min-pairs 6 --pairs club.csv", input: six_twins())
    expect run.exit_code == 2 and run.stdout == "" and run.stderr.contains("--pairs")
    expect read_file("club.csv") == six_twins()
  })
}

test "--pairs replaces an earlier list of pairs, or an empty file" with scenarios {
  with_tool(() => {
    write_file("old.csv", earlier_pairs)
    write_file("empty.csv", "")
    expect_report(six_twins(), "-n prior --min-pairs 6 --pairs old.csv", "six_twins.txt", 0)
    expect_report(
      six_twins(),
      "-n prior --min-pairs 7 --pairs empty.csv",
      "six_twins_withheld.txt",
      1,
    )

    for name in ["old.csv", "empty.csv"] {
      expect read_pairs(name).map(row => row.participant + row.partner)
        == ["p1n1", "p2n2", "p3n3", "p4n4", "p5n5", "p6n6"]
    }
  })
}

// Runs the command with --pairs naming a file that has these bytes.
fn expect_only_pairs_are_replaced(contents: [u8]) {
  write_file("there", contents)
  run = run_command("tiny.csv -n prior --pairs there")
  if contents.is_empty() or contents.cut('\n').0 == pairs_header.bytes {
    expect run == run_command("tiny.csv -n prior --pairs new.csv") and run.exit_code == 1
    expect read_file("there") == read_file("new.csv")
  } else {
    expect run.exit_code == 2 and run.stdout == "" and run.stderr.contains("--pairs")
    expect read_file_bytes("there") == contents
  }
}

test "whatever a file holds, it's replaced only if it's empty or a list of pairs" (
  kept: u8,
  rest: List<u8>,
) with scenarios {
  start = earlier_pairs.bytes[..Int(kept) % earlier_pairs.size]
  with_tool(() => expect_only_pairs_are_replaced(concat([start, rest])))
}

test "only the exact header, as the whole first line, marks a list of pairs" with scenarios {
  before = each("", "\n", " ", "\u{feff}", "id,")
  after = each("", "\n", "\nnotes", "\r\n", " \n", ",outcome\n")
  with_tool(() => expect_only_pairs_are_replaced(before + pairs_header + after))
}

test "a pairs file that can't be written is an error" with scenarios {
  with_tool(() => {
    run = run_command("tiny.csv -n prior --pairs missing/pairs.csv")
    expect run.exit_code == 3 and run.stderr.contains("output was lost")
  })
}

test "whatever fails, the pairs file is the old one or the new one" with scenarios {
  with_tool(() => {
    write_file("pairs.csv", earlier_pairs)
    write_file("study.csv", made_up.csv_of(made_up.rows(1, 200, effect: 4.0)))
    check_all_or_nothing("study.csv -n prior --min-pairs 6 --pairs pairs.csv")
  })
}
