// The files and options that the command refuses, and some that it only just accepts.
import server/scenarios { CommandResult, read_file, run_command, write_file }
import ../main { case_file, club, club_columns, expect_report, small_options, tiny, with_tool }

fn refusal(message: Str) -> CommandResult {
  CommandResult { exit_code: 2, stderr: "pairup: {message}\n" }
}

// Runs a study that has to be refused, with no report and no pairs file.
fn expect_refusal(input: Str, options: Str, message: Str) {
  expect run_command("- {options} --pairs refused.csv", input: input) == refusal(message)
  expect read_file("refused.csv") is none
}

test "a background column has to be named" with scenarios {
  with_tool(() => {
    run = run_command("tiny.csv")
    expect run.exit_code == 2 and run.stderr.contains("name a background column")
  })
}

test "the standard can't be set so low that it means nothing" with scenarios {
  with_tool(() => {
    run = run_command(
      "tiny.csv -n prior " + each("--max-gap 0.26", "--max-gap -1", "--min-pairs 5")
    )
    expect run.exit_code == 2 and run.stdout == "" and run.stderr.contains("must be")
  })
}

test "input that can't be used is refused with a reason" with scenarios {
  with_tool(() => {
    expect run_command("x -n prior") == refusal("\"x\": no such file or folder")
    expect run_command("tiny.csv -n age") == refusal("there's no column named age")
    expect run_command("tiny.csv -n outcome") == refusal("column outcome is used for two things")
    expect run_command("- -n prior", input: tiny + "c,Oak,maybe,1,2\n")
      == refusal("line 4, column joined: expected yes or no, true or false, or 1 or 0")
    expect run_command("- -n prior", input: tiny + "c,Oak\n")
      == refusal("line 4: a row has a different number of cells than the header")

    write_file("latin.csv", [u8(0xe9)])
    expect run_command("latin.csv -n prior") == refusal("the file isn't UTF-8 text")
  })
}

test "a repeated heading is ignored if it isn't used, and named if it is" with scenarios {
  twice = "id,school,joined,prior,outcome,prior\na,Oak,yes,45,50,47\nb,Oak,no,46,48,44\n"
  with_tool(() => {
    expect_report(case_file("two_notes.csv"), "-n prior --unmatched", "two_notes.txt", 1)
    expect_refusal(twice, "-n prior", "more than one column is named prior")
  })
}

test "the outcome can't be a background too" with scenarios {
  input = case_file("six_schools.csv")
  message = "column outcome is used for two things"
  with_tool(() => expect_refusal(input, "-n prior -n outcome --min-pairs 6", message))
}

test "an id that's repeated but for its spaces is refused" with scenarios {
  input = case_file("six_schools.csv") + " p2 ,s9,no,48,free,50\n"
  message = "line 14, column id: an earlier row has the same id"
  with_tool(() => expect_refusal(input, small_options, message))
}

test "two ditto marks don't make the children between them vanish" with scenarios {
  rows = """
    id,school,joined,note,prior,outcome
    a,Oak,yes,moved in May,45,50
    b,Oak,no,",46,48
    c,Oak,yes,",57,61
    d,Oak,no,,60,59

    """

  var noted: Text = ""
  for at, line in club.utf8_lossy().lines() {
    note = if at == 0 { "note" } else if at + 1 is 11 | 201 { "\"" } else { "" }
    noted += "{line},{note}\n"
  }

  reason = "a cell has a line break and many commas, so a stray quote may have swallowed rows"
  with_tool(() => {
    expect_refusal(rows, "-n prior", "line 3: {reason}")
    expect_refusal(noted, club_columns, "line 11: {reason}")
  })
}

test "a background that's too small to read isn't called balanced" with scenarios {
  message = "every number in column dose rounds to 0 at six places, so rescale it"
  with_tool(() => expect_refusal(case_file("small_doses.csv"), "-n dose --min-pairs 6", message))
}

test "a category column may have 50 values, counting blank, but not 51" with scenarios {
  options = each("-c area", "-c area --aim")
  fifty = case_file("fifty_areas.csv")
  message = "column area has 51 different values, and a category column may have at most 50. "
    + "Group the values, or give the column as --school and pair within each"

  with_tool(() => {
    expect_report(fifty, "-c area --aim", "fifty_areas.txt", 0)
    expect_refusal(fifty + "c101,Oak,yes,A50,63\nc102,Oak,no, A50 ,65\n", options, message)
  })
}
