// The helpers for the tests in command/, which run the real main, and the real C decoder, on a
// simulated computer.
import server/scenarios { CommandResult, read_file, read_file_bytes, run_command, write_file }
import ./helpers { machine_with, mixed_rail }

const machine_json = `
  {"step_mm": 0.5, "ribbon": {"from_mm": 0, "to_mm": 1000}, "rails": [
    {"name": "top", "from_mm": 0, "to_mm": 1000, "spacing_mm": 50, "tools": [
      {"name": "K1", "kind": "knife"}, {"name": "W1", "kind": "wheel"},
      {"name": "W2", "kind": "wheel"}, {"name": "K2", "kind": "knife"},
      {"name": "K3", "kind": "knife", "from_mm": 900}]}]}
  `

// The scene begins with a small machine in the file `machine`, and two orders for it in `orders`.
pub fn with_program(scene: fn()) {
  lineup = orders_csv(sizes, "small,1,300,200,100\ntall,1,300,200,401")
  files: List<(Str, [u8])> = [("machine", machine_json), ("orders", lineup)]
  scenarios.run(main, autostart: false, files: files, scene)
}

pub fn mixed_machine(rail_count: Size) -> Text { machine_with(List.filled(rail_count, mixed_rail)) }

// A narrow machine with its knives on one rail, and any wheels on another.
pub fn plain_machine(knives: Size, wheels: Size, boards: [Str] = []) -> Text {
  (slitter, scorer) = ("K".repeat(knives), "W".repeat(wheels))
  listed: List<(Str, Int)> = [(slitter, 100), (scorer, 60)]
  machine_with(listed.filter(((pattern, _)) => not pattern.is_empty()), :narrow, boards)
}

pub fn board_machine() -> Text {
  b = `{"name": "B", "flap_mm": 1.5, "height_mm": 6}`
  c = `{"name": "C", "flap_mm": 2, "height_mm": 8}`
  plain_machine(3, 4, [b, c])
}

// The columns that give a carton's sizes.
pub const sizes = "length_mm,width_mm,height_mm"

// Returns a file of orders, with these columns after `order` and `across`.
pub fn orders_csv(columns: Str, rows: Str) -> Text { "order,across,{columns}\n{rows}\n" }

// Writes the file `start`, for --from.
pub fn write_start(steps: [(Str, Int)]) {
  rows = steps.map(((tool, step)) => "0,{tool},{step}\n")
  write_file("start", "setup,tool,step\n{rows.join("")}")
}

// Runs these orders on this machine, into the folder `out`.
pub fn run_on(machine: Str, lineup: Str, options: Str = "") -> CommandResult {
  write_file("machine", machine)
  write_file("orders", lineup)
  run_command("machine orders -o out {options}")
}

// The run succeeded, and its table begins with this row.
pub fn expect_made(found: CommandResult, row: Str) {
  expect found.exit_code == 0 and found.stderr == ""
  expect found.stdout.lines()[1] == row
}

// The run printed only this message, and saved nothing.
pub fn expect_stopped(found: CommandResult, exit_code: u8, message: Str) {
  expect found == CommandResult { exit_code, stderr: "slitter: {message}\n" }
  expect read_file_bytes("out/0001.slt") is none
}

pub fn saved(path: Str) -> List<u8> { read_file_bytes(path) else panic("the file wasn't saved") }

// Returns one tool's state and step in each setup.
pub fn history(path: Str, tool: Str) -> List<Text> {
  rows = (read_file(path) else panic("the file wasn't saved")).lines()
    .map(line => { line.split(',').map(cell => Text(cell)) })

  rows.filter(row => row[3] == tool).map(row => "{row[4]} {row[5]}")
}

pub const strips_header = "setup,order,strip,board,from_mm,to_mm,panels_mm\n"
