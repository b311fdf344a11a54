// Says how much travel each changeover needs.
import csv
import unicode
import ./changeover { Changeover }
import ./machine { Machine }
import ./orders { Order }

// Setups are numbered from 1. A run's names are all one length, so that they sort in order.
pub fn file_name(number: Int, count: Size) -> Text {
  "{number.zero_pad(max(4, "{count}".size))}.slt"
}

fn travel_rows(machine: Machine, orders: [Order], run: [Changeover]) -> List<List<Text>> {
  var rows: List<List<Text>> = [["file", "order", "tools_moved", "travel_mm", "longest_move_mm"]]
  for at, changeover in run {
    travel = changeover.travel()
    rows.push([
      file_name(at + 1, run.size),
      orders[at].name,
      "{travel.tools_moved}",
      machine.in_mm(travel.total),
      machine.in_mm(travel.longest),
    ])
  }

  rows
}

pub fn travel_csv(machine: Machine, orders: [Order], run: [Changeover]) -> Text {
  var writer = csv.Writer.for_people(',', line_ending: :lf)
  for row in travel_rows(machine, orders, run) { writer.write_row(row) }
  writer.take_text()
}

pub fn travel_table(machine: Machine, orders: [Order], run: [Changeover]) -> Text {
  var rows = travel_rows(machine, orders, run)
  rows.push(["total", "", "", machine.in_mm(run.sum(changeover => changeover.travel().total))])
  unicode.format_table(rows, [:left, :left, :right, :right, :right])
}
