// Reads CSV that a person typed, or saved from a spreadsheet.
import csv
import ./names { as_seen }

// A heading names a known column if it looks the same, but for the case of A to Z. Fails if two
// name the same one. Other headings are left as they are, so that `Note` and `note` don't clash.
pub fn named_reader(text: Str, known: [Text]) -> csv.Reader {
  var named = csv.named_reader(text, ',')
  named.rename_columns(heading => {
    name = as_seen(heading).lower_ascii()
    if known.has(name) { name } else { heading }
  })

  named
}

// Two stray quotes make a cell with line breaks in it, out of all the rows between them.
pub data LineBreak { line: Size }

LineBreak is Shown {
  fn text(self) -> LogLine {
    "line {@line}: a cell has a line break in it, perhaps after a stray quote or a ditto mark"
  }
}

type RowKind = blank | ordinary | has_line_break

// Reads a row, and returns its kind. Returns none at the end, or at any other fault in the CSV.
fn next_row(edit reader: csv.Reader) -> RowKind? {
  has_row = reader.next() catch csv.ParseError(e) {
    // `reader.line` is where the row starts. Only a quoted cell that ran past the end of that line
    // can put the fault on a later one, and then the line break is the row's first fault.
    return if e.line > reader.line { :has_line_break } else { none }
  }

  if not has_row { return none }
  if reader.row.all(cell => as_seen(cell).is_empty()) { return :blank }
  if reader.row.any(cell => cell.has('\n') or cell.has('\r')) { :has_line_break } else { :ordinary }
}

// Returns the text above the first row that has a line break, and that fault, if there is one. The
// lines of blank rows are emptied, so that a named reader skips them but counts them. It would
// otherwise stop at one that has more or fewer cells than the header.
fn readable_part(text: Str) -> (Text, LineBreak?) {
  var lines = text.split('\n').list(), reader = csv.reader(text, ',')
  while next_row(edit reader) is some(kind) {
    match kind {
      :ordinary => {}
      :blank => {
        breaks = reader.row.sum(cell => cell.count("\n"))
        for line in reader.line..=reader.line + breaks { lines[line - 1] = "" }
      }
      :has_line_break => {
        // `lines()` drops each line's CR, which would be a fault at the end of the last one.
        above = lines.join("\n").lines()[..reader.line - 1].join("\n")
        return (above, LineBreak { line: reader.line })
      }
    }
  }

  (lines.join("\n"), none)
}

// Passes each row that isn't blank to `handle`, with its line. Faults are met from the top down, so
// neither bad CSV nor a line break hides one that `handle` finds above it.
pub fn for_each_row<Row: csv.Csv + Owned, E>(
  text: Str,
  options: csv.RecordOptions,
  handle: fn(Row, Size) fails E,
) {
  (readable, fault_below) = readable_part(text)
  var reader = named_reader(readable, csv.column_names<Row>())
  while reader.next() { handle(reader.decode<Row>(options), reader.line) }
  if fault_below is some(fault) { fail fault }
}
