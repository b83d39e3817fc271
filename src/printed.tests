// Helpers that take printed output apart, so that tests can find its parts by name.

// One row of a table, with each cell under its column's heading.
pub data Row { cells: Map<Text, Text> }

pub fn Row.text(self, column: Str) -> Text {
  @cells.get(column) else panic("there's no such column")
}

pub fn Row.number(self, column: Str) -> Int {
  @text(column).to_int() else panic("it's a whole number")
}

// No cell may be quoted.
pub fn csv_rows(csv: Str) -> List<Row> { rows_of(csv.lines().map(line => line.split(',').list())) }

// The first of the lines has the headings.
fn rows_of(lines: [List<Str>]) -> List<Row> {
  headings = lines[0]
  expect lines.all(cells => cells.size == headings.size)
  lines[1..].map(cells => {
    var row = Row { cells: Map() }
    for at, heading in headings { row.cells[heading] = cells[at] }
    row
  })
}

pub data Report {
  introduction: Text,
  summary: Text,
  // The plan or the nearest, with its rates. It's empty without prices.
  advice: Text,
  // Every design's own results.
  details: Text,
}

pub fn Report.of(text: Str) -> Report {
  (top, some(details)) = text.cut_text("\n\n==") else panic("it has no details")
  (introduction, some(rest)) = top.cut_text("\n\n") else panic("it has no summary")
  (summary, advice) = rest.cut_text("\n\n")
  Report { introduction, summary, advice: advice else "", details: "=={details}" }
}

// The summary's table, in which "over 3" becomes "over3".
pub fn Report.summary_rows(self) -> List<Row> {
  (_title, some(table)) = @summary.cut('\n') else panic("it has no table")
  one_word_cells = table.replace("over ", "over")
  rows_of(one_word_cells.lines().map(line => line.words().list()))
}

// The line that names the plan or the nearest.
pub fn Report.choice(self) -> Text { @advice.cut('\n').0 }
