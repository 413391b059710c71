// What the tests in command/ share. They run the real main on a simulated machine, with a file for
// each feature.
import server/scenarios { CommandResult, read_file, run_command }
import ./drawn { Drawn }
import ./plain { Ending }
import ./printed { Listed, Printed }

pub const club: [u8] = embed "../examples/club.csv"
pub const club_report: [u8] = embed "../examples/club.txt"
pub const club_columns = "-n prior_score -n absences -c grade -c lunch"

pub const small_club: [u8] = embed "../examples/small_club.csv"
pub const small_options = "-n prior -c lunch --min-pairs 6"

pub const tiny = "id,school,joined,prior,outcome\na,Oak,yes,1,5\nb,Oak,no,1,3\n"

// Studies, and the reports that the owner expects of them.
const cases = embed "../test/cases/"

pub fn case_file(name: Str) -> Text {
  (_, contents) = cases.first_where(each => each.0 == name) else panic("the case has that file")
  contents.utf8_lossy()
}

// Six participants who each have a twin, and one more nonparticipant.
pub fn six_twins() -> Text { case_file("six_twins.csv") }

pub fn small_club_with_blanks() -> Text {
  small_club.utf8_lossy()
    .replace("p4,Oak,yes,61.3,free,61", "p4,Oak,yes,61.3,free,")
    .replace("n28,Oak,no,57.8,free,54", "n28,Oak,no,57.8,free,")
}

pub fn with_tool(scene: fn()) {
  scenarios.run(main, autostart: false, files: [("tiny.csv", tiny)], scene)
}

pub fn expect_report(input: Str, options: Str, report_name: Str, exit_code: Int) {
  expect run_command("- {options}", input: input)
    == CommandResult { exit_code, stdout: case_file(report_name) }
}

// The rows of the pairs file that has this name.
pub fn read_pairs(name: Str) -> List<Listed> {
  printed.listed_in(read_file(name) else panic("the file was written"))
}

pub fn run_on(sample: Drawn, flags: Str = "") -> Printed {
  run = run_command("- {sample.options()} --pairs pairs.csv {flags}".trim(), input: sample.file())
  expect run.stderr == ""
  pairs_file = read_file("pairs.csv") else panic("the file was written")
  Printed { exit_code: run.exit_code, report: run.stdout, pairs_file }
}

// Calls `check` on the first five drawn studies that should end this way.
pub fn for_studies_ending(ending: Ending, check: fn(Drawn, Printed)) {
  with_tool(() => {
    var studies = 0
    for seed in 0..200 {
      sample = Drawn(seed)
      output = run_on(sample)
      if plain.ending_of(sample, plain.couples_in(sample, output)) != ending { continue }
      check(sample, output)
      studies += 1
      if studies == 5 { break }
    }

    expect studies == 5
  })
}
