// Reads back what the command printed and wrote, as a user would.
import csv

// A row of the pairs file. `partner` is blank unless the status is "paired".
pub data Listed { school: Text, participant: Text, partner: Text, status: Text }

pub data Printed { exit_code: Int, report: Text, pairs_file: Text }

pub fn listed_in(pairs_file: Str) -> List<Listed> {
  rows = csv.rows(pairs_file, ',') catch _ { panic("the pairs file is valid CSV") }
  rows[1..].map(row => Listed {
    school: row[0],
    participant: csv.unescape_formula(row[1]),
    partner: csv.unescape_formula(row[3]),
    status: row[5],
  })
}

// The lines under the title that begins this way, or no lines if there's no such section.
pub fn section_of(report: Str, title: Str) -> List<Text> {
  for section in report.split_text("\n\n") {
    if section.starts_with(title) { return section.lines()[1..].map(line => Text(line.trim())) }
  }

  []
}

pub fn Printed.listed(self) -> List<Listed> { listed_in(@pairs_file) }

pub fn Printed.section(self, title: Str) -> List<Text> { section_of(@report, title) }

pub fn numbers_in(line: Str) -> List<F64> {
  line.words().filter_map(word => word.trim_chars(ascii_set("(),.:")).to_float())
}

// How many participants the report says are in this state. A line that's left out means none.
pub fn Printed.count_of(self, state: Str) -> Int {
  line = @section("Participants:").first_where(each => each.ends_with(" {state}")) else return 0
  line.cut(' ').0.to_int() else panic("the line starts with a count")
}

// The number of pairs in each round of the table with this title, or else of the first table.
pub fn Printed.round_sizes(self, title: Str = "") -> List<Int> {
  @section(title)[1..].map(line => {
    line.words().get(1)?.to_int() else panic("the second column is a count")
  })
}
