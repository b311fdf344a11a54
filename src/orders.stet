// Reads the orders, in the sequence that they'll run.
import csv
import unicode
import ./legacy { max_tools }
import ./machine { Board, Length, Millimeters }
import ./names { Name, as_seen }
import ./spreadsheet

// A regular slotted carton. In an order that has a board, these are its inside sizes.
pub data Carton { length: Length, width: Length, height: Length }

// A strip's panels from left to right, with a crease between each two. One alone is a plain sheet.
pub type Panels = List<Length> where it.size > 0

pub type Strip = carton(Carton) | panels(Panels)

// Each strip needs a knife, so no machine has room for more than this.
pub type Across = Int where 1 <= it <= max_tools

// The rows are listed from left to right, each with its number of strips.
pub data Order { name: Text, line: Size, board: Board? = none, rows: List<(Strip, Across)> }

data Row {
  order: Name,
  across: Across,
  length_mm: Length?,
  width_mm: Length?,
  height_mm: Length?,
  panels_mm: Text?,
  board: Text?,
}

Row is csv.Csv

const row_options = csv.RecordOptions {
  allow_missing: ["length_mm", "width_mm", "height_mm", "panels_mm", "board"],
  trim_cells: true,
}

pub type Problem =
  | no_orders
  | split_order(name: Text, line: Size)
  | wrong_sizes(line: Size)
  | bad_panel(line: Size)
  | unknown_board(name: Text, line: Size)
  | mixed_boards(order: Text, line: Size)

Problem is Shown {
  fn text(self) -> LogLine {
    match self {
      :no_orders => "there are no orders"
      :split_order(name, line) => "line {line}: the rows of order {name} aren't together"
      :wrong_sizes(line) => {
        "line {line}: a row needs either panels_mm, or all of length_mm, width_mm and height_mm"
      }
      :bad_panel(line) => {
        "line {line}: panels_mm must be lengths joined by +, each above 0 and at most 1000000, with up to 6 decimal places"
      }
      :unknown_board(name, line) => "line {line}: the machine has no board {name}"
      :mixed_boards(order, line) => {
        "line {line}: the rows of order {order} must all name the same board, or all name none"
      }
    }
  }
}

// Accepts what a cell such as length_mm does, where an exponent has to be negative.
fn parse_length(text: Str) -> Length? {
  number = unicode.trim(text).lower_ascii()
  if number.has('e') and not number.contains("e-") { return none }
  Length.of(try Millimeters.read(number))
}

fn Row.strip(self, line: Size) -> Strip {
  match (@length_mm, @width_mm, @height_mm, @panels_mm) {
    (some(length), some(width), some(height), none) => :carton(Carton { length, width, height })
    (none, none, none, some(cell)) => {
      :panels(cell.split('+').map(panel => parse_length(panel) else fail Problem.bad_panel(line)))
    }
    else => fail Problem.wrong_sizes(line)
  }
}

// `boards` has the machine's boards by their names as seen. If there are none, the cell is ignored.
fn Row.find_board(self, boards: Map<Text, Board>, line: Size) -> Board? {
  name = as_seen(try @board)
  if boards.is_empty() or name.is_empty() { return none }
  boards.get(name) else fail Problem.unknown_board(name, line)
}

pub fn parse(text: Str, boards: [Board] = []) -> List<Order> {
  boards_by_name = Map.of(boards, board => (as_seen(board.name), board))
  var orders = List<Order>(), begun = Set<Text>()
  spreadsheet.for_each_row<Row>(text, row_options, (row, line) => {
    board = row.find_board(boards_by_name, line)
    name = as_seen(row.order)
    if orders.is_empty() or as_seen(orders[orders.size - 1].name) != name {
      // A sheet that was sorted by another column would otherwise run as parts of orders.
      if begun.has(name) { fail Problem.split_order(row.order, line) }
      begun.add(name)
      orders.push(Order { name: row.order, line, board, rows: [] })
    }

    edit order = orders[orders.size - 1]
    if board != order.board { fail Problem.mixed_boards(order.name, line) }
    order.rows.push((row.strip(line), row.across))
  })

  if orders.is_empty() { fail Problem.no_orders }
  orders
}

// Each row's strip, as many times as it runs across, after those of the rows above it.
pub spec fn side_by_side(rows: [(Strip, Across)]) -> [Strip] {
  (strip, across) = rows.last() else return []
  side_by_side(rows[..rows.size - 1]) + range_list(0, across).map(_ => strip)
}

pub fn Order.strip_count(self) -> Int {
  claim result == side_by_side(@rows).size

  @rows.sum(((_, across)) => across)
}

pub fn Strip.crease_count(self) -> Size {
  match self {
    :carton(_) => 2
    :panels(lengths) => lengths.size - 1
  }
}

pub fn Order.crease_count(self) -> Int {
  claim result == side_by_side(@rows).sum(strip => strip.crease_count())

  @rows.sum(((strip, across)) => across * strip.crease_count())
}

// Returns the strips from left to right.
pub fn Order.strips(self) -> List<Strip> {
  claim result == side_by_side(@rows)

  @rows.flat_map(((strip, across)) => List.filled(across, strip))
}
