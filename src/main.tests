// These tests run the real main on a simulated machine.
import server/scenarios { CommandResult, run_command, write_file }

const tiny = "id,school,joined,prior,outcome\na,Oak,yes,1,5\nb,Oak,no,1,3\n"

fn with_tool(scene: fn()) {
  scenarios.run(main, autostart: false, files: [("tiny.csv", tiny)], scene)
}

fn refusal(message: Str) -> CommandResult {
  CommandResult { exit_code: 2, stderr: "pairup: {message}\n" }
}

test "reads a file or standard input" with scenarios {
  with_tool(() => {
    expect run_command("tiny.csv -n prior").stdout.contains("Participants: 1 of 2 children\n")
    expect run_command("- -n prior", input: tiny) == run_command("tiny.csv -n prior")
  })
}

test "input that can't be used is refused with a reason" with scenarios {
  with_tool(() => {
    expect run_command("x -n prior") == refusal("\"x\": no such file or folder")
    expect run_command("tiny.csv -n age") == refusal("there's no column named age")
    expect run_command("tiny.csv -n outcome") == refusal("column outcome is used for two things")
    expect run_command("- -n prior", input: tiny + "c,Oak,maybe,1,2\n")
      == refusal("line 4, column joined: expected yes or no, true or false, or 1 or 0")
    expect run_command("- -n prior", input: tiny + "c,Oak\n")
      == refusal("line 4: a row has a different number of cells than the header")

    write_file("latin.csv", [u8(0xe9)])
    expect run_command("latin.csv -n prior") == refusal("the file isn't UTF-8 text")
  })
}

test "a background column has to be named" with scenarios {
  with_tool(() => {
    run = run_command("tiny.csv")
    expect run.exit_code == 2 and run.stderr.contains("name a background column")
  })
}

test "the standard can't be set so low that it means nothing" with scenarios {
  with_tool(() => {
    run = run_command(
      "tiny.csv -n prior " + each("--max-gap 0.26", "--max-gap -1", "--min-pairs 5")
    )
    expect run.exit_code == 2 and run.stdout == "" and run.stderr.contains("must be")
  })
}
