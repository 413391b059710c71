// The command: reads its options and the file, and prints the report.
import cli
import csv
import file_details
import io
import ./analysis { Analysis }
import ./balance { GapLimit }
import ./contrast
import ./effect
import ./matching { MinPairs, Standard }
import ./pair_list
import ./report
import ./study { Columns, Problem, Study }

// Pairs participants with similar nonparticipants at the same school, and shows the difference in
// their outcomes only if the two groups are balanced.
data Options {
  file: cli.FileOrDash,       // a CSV file with a row for each child, or - for standard input
  numbers: List<Text>,        // a background column that holds numbers
  categories: List<Text>,     // a background column that holds categories
  outcome: Text = "outcome",  // the column to compare
  joined: Text = "joined",    // the column that says who took part
  school: Text = "school",    // the column that names the school
  id: Text = "id",            // the column that tells children apart
  max_gap: GapLimit = 0.1,    // how many standard deviations balanced averages may differ by
  min_pairs: MinPairs = 30,   // the fewest pairs to draw a conclusion from
  aim: Bool,                  // tighten by dropping the pairs that cause the imbalance
  unmatched: Bool,            // show how the unmatched participants differ from the paired
  pairs: cli.File?,           // write every participant and their match to this CSV file
} where numbers.size + categories.size > 0, "name a background column, with --number or --category"

Options is cli.Cli {
  file as "FILE",
  numbers as "-n --number COLUMN",
  categories as "-c --category COLUMN",
  outcome as "--outcome COLUMN",
  joined as "--joined COLUMN",
  school as "--school COLUMN",
  id as "--id COLUMN",
  max_gap as "--max-gap SD",
  pairs as "--pairs FILE"
}

// No effect is worked out anywhere but behind the check of balance.
claim never uses effect.estimate except [analysis.conclude]

// The report and the pairs file are made from what `analyze` returned, with the same roster.
claim before report.of_analysis(roster, analyzed, standard, _) {
  any analysis.analyze(input, used) returned found {
    identical(roster, input.roster) and identical(analyzed, found) and standard == used
  }
}

// So are the groups that --unmatched compares, and the report is given no others.
claim before contrast.of_analysis(given, analyzed, _) {
  any analysis.analyze(input, _) returned found {
    identical(given, input) and identical(analyzed, found)
  }
}

claim before report.of_analysis(_, _, _, contrasted) {
  if contrasted is some(groups) {
    last contrast.of_analysis returned found and identical(groups, found)
  }
}

claim before pair_list.csv_of(children, matched) {
  any analysis.analyze(input, _) returned found {
    children == input.roster.children and identical(matched, found.matching)
  }
}

// The report is printed whole, so its difference is never parted from its hidden bias.
claim before io.write_stdout(printed) {
  last report.of_analysis returned text and printed == text.bytes
}

// No file is changed unless it has passed the check, and no report is printed after a refusal.
claim never uses files except [files.read, io.save_or_print]

claim before io.save_or_print(out, _) {
  last check_replaceable(checked) returned _ and identical(out, some(checked))
}

claim before io.write_stdout(_) { check_replaceable never failed }

const exit_withheld: u8 = 1
const exit_bad_input: u8 = 2
const exit_output_lost: u8 = 3

// What would be lost if the pairs were written.
table Overwrite | message: LogLine {
  input         | "--pairs would overwrite the input"
  report        | "--pairs names the file that the report is going to"
  other_file    | "--pairs would overwrite a file that isn't a list of pairs"
  unread_file   | "--pairs would overwrite a file that can't be read"
}

Overwrite is Shown {
  fn text(self) -> LogLine { @message }
}

fn read_input(options: Options) -> List<u8> {
  if options.file.path() is some(path) {
    if options.pairs is some(pairs) and io.is_same_file(path, pairs.path()) { fail Overwrite.input }

    return io.reader(path).read_all()
  }

  // After `< file`, standard input is a file that --pairs could name too.
  file = io.open_stdin() else return io.read_stdin()
  if options.pairs is some(pairs)
      and io.stat(pairs.path()) is some(stat)
      and stat.is_same_file(file.stat()) {
    fail Overwrite.input
  }

  file.read_all()
}

fn read_study(options: Options) -> Study {
  text = read_input(options).into_text() else fail Problem.not_utf8
  columns = Columns {
    id: options.id,
    school: options.school,
    joined: options.joined,
    outcome: options.outcome,
    numbers: options.numbers,
    categories: options.categories,
  }

  study.parse(text, columns) catch csv.ParseError(e) { fail Problem.bad_row(e.line, e.kind) }
}

const stream_names: List<Text> = [
  "/dev/stdout",
  "/dev/stderr",
  "/dev/fd/1",
  "/dev/fd/2",
  "/proc/self/fd/1",
  "/proc/self/fd/2",
]

// A stream that's redirected to a file looks just like that file, so only its name can tell.
fn names_a_stream(path: Path) -> Bool {
  if stream_names.has(path.display()) { return true }
  target = file_details.link_target(path) catch _ { return false }
  stream_names.has(target.utf8_lossy())
}

// Fails if writing to `path` would lose anything but an earlier list of pairs.
fn check_replaceable(path: Path) {
  stat = io.stat(path) else return
  if stat.kind is not :file or names_a_stream(path) { return }
  if io.is_same_file(path, "/dev/stdout") { fail Overwrite.report }
  if stat.size == 0 { return }

  first_line = pair_list.first_line()
  start = io.open(path).read_exact(0, min(stat.size, first_line.size)) catch _ {
    fail Overwrite.unread_file
  }

  if start != first_line.bytes and start != first_line.trim_end().bytes {
    fail Overwrite.other_file
  }
}

fn write_results(options: Options, input: Study, analyzed: Analysis, standard: Standard) {
  if options.pairs is some(file) {
    list = pair_list.csv_of(input.roster.children, analyzed.matching)

    // This is left until now, since the pipeline that gave the input may have filled the file.
    check_replaceable(file.path())
    io.save_or_print(file.path(), add => add(list))
  }

  contrasted = if options.unmatched {
    contrast.of_analysis(input, analyzed, options.outcome)
  } else {
    none
  }

  io.write_stdout(report.of_analysis(input.roster, analyzed, standard, contrasted))
}

fn main() -> u8 {
  options = cli.read<Options>("pairup") catch e { return cli.report(e) }
  input = read_study(options) catch e { return io.report(exit_bad_input, "pairup: {e}") }

  standard = Standard {
    max_gap: options.max_gap,
    min_pairs: options.min_pairs,
    is_aimed: options.aim,
  }

  analyzed = analysis.analyze(input, standard)

  write_results(options, input, analyzed, standard) catch e {
    return match e {
      Overwrite(refusal) => io.report(exit_bad_input, "pairup: {refusal}")
      io.Error(error) => io.report(exit_output_lost, "pairup: output was lost: {error}")
    }
  }

  if analyzed.finding is :shown(_) { 0 } else { exit_withheld }
}
