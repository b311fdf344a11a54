// slitter MACHINE ORDERS --out FOLDER [--from POSITIONS [--after N]] [--jammed TOOL]...
//
// Writes a setup file for each order, and prints the travel that each changeover needs.
import cli
import file_trees
import io
import system
import ./changeover { Changeover }
import ./legacy { Step }
import ./machine { Machine }
import ./orders { Order }
import ./plan
import ./positions
import ./report
import ./strips

// Whatever is saved has been decoded, makes the orders that it's reported to make, and moves the
// tools there in a safe order.
claim before save(_, machine, start, lineup, run) {
  plan.carries_out(run, machine, start, lineup) and every checked in run {
    plan.was_decoded(checked) and plan.moves_safely(machine.tools, checked)
  }
}

claim never uses files except [io.read_text, save]

// Writes a slitter's setup files for a run of orders.
data Options {
  machine: cli.File,          // the machine's rails and tools, in JSON
  orders: cli.File,           // the orders, in CSV
  out: cli.File,              // a new or empty folder for the setup files
  from: cli.File?,            // start where an earlier run's positions.csv ends, and not from home
  after: Size?,               // start after setup N of that run, and not after its last
  jammed: List<cli.AnyText>,  // a tool that mustn't be moved or lowered in this run
} where after is none or from is not none, "--after needs --from"

Options is cli.Cli {
  machine as "MACHINE", orders as "ORDERS", out as "-o --out FOLDER", jammed as "--jammed TOOL"
}

table Trouble      | exit_code: u8 {
  impossible_order | 1
  bad_input        | 2
  lost_output      | 3
  failed_check     | 4
  undecided_order  | 5
}

type Failure { trouble: Trouble, message: LogLine }

// Returns what `parse` makes of a file's text.
fn read<T: Owned, E: Shown>(file: cli.File, parse: fn(Str) -> T fails E) -> T {
  text = io.read_text(file.path()) catch e { fail Failure { trouble: :bad_input, message: "{e}" } }
  parse(text) catch e { fail Failure { trouble: :bad_input, message: "{file}: {e}" } }
}

// The folder appears whole or not at all, and never takes the place of one that has files.
fn save(folder: cli.File, machine: Machine, start: [Step], orders: [Order], run: [Changeover]) {
  options = system.TreeOptions {
    max_total_bytes: Size.largest(),
    max_entries: Size.largest(),
    mode: 0o666,
    allow_empty_target: true,
  }

  file_trees.save_tree_with(folder.path(), options, (edit tree) => {
    for at, changeover in run {
      tree.add_file(report.file_name(at + 1, run.size), add => add(changeover.file))
    }

    tree.add_file("travel.csv", add => add(report.travel_csv(machine, orders, run)))
    tree.add_file("positions.csv", add => add(positions.write(machine, start, orders, run)))
    tree.add_file("strips.csv", add => add(strips.write(machine, orders, run)))
  }) catch e {
    fail Failure { trouble: :lost_output, message: "can't save the setups: {e}" }
  }
}

fn starting_positions(options: Options, machine: Machine) -> List<Step> {
  file = options.from else return machine.home
  read(file, text => positions.read(machine, text, options.after))
}

fn write_setups(options: Options) {
  spec names = options.jammed.map(name => name.text())

  // A run is for the machine that was read, with the named tools jammed where it starts. It has all
  // of the orders that were read with the machine's boards.
  claim before save(_, for_machine, from, for_orders, _) {
    (any Machine.parse(_) returned parsed {
      for_machine.is_jammed_from(parsed, names, from) and (names.size > 0 or parsed == for_machine)
    })
      and any orders.parse(_, boards) returned parsed {
        boards == for_machine.boards and parsed == for_orders
      }
  }

  // A run starts from home, unless the options name another setup.
  claim before save(_, for_machine, from, _, _) {
    if options.from is some(file) {
      any positions.read(read_for, text, number) returned found {
        for_machine.is_jammed_from(read_for, names, from)
          and number == options.after
          and found == from
          and any io.read_text(path, _) returned contents {
            path == file.path() and contents == text
          }
      }
    } else {
      any Machine.parse(_) returned parsed { from == parsed.home }
    }
  }

  // No file moves or lowers a tool that was named as jammed.
  claim before save(_, for_machine, from, _, run) {
    every i, tool in for_machine.tools {
      if names.has(tool.name) { plan.leaves_alone(run, from, i) }
    }
  }

  // Exit code 1 is only for an order that the plan refused, and never for one that it gave up on.
  claim if fails Failure(e) {
    (e.trouble is :impossible_order) == (plan.plan failed plan.Refusal(_))
      and (e.trouble is :undecided_order) == (plan.plan failed plan.Undecided(_))
  }

  claim if plan.plan failed _ { fails and save never called }

  described = read(options.machine, text => Machine.parse(text))
  lineup = read(options.orders, text => orders.parse(text, described.boards))
  start = starting_positions(options, described)
  machine = described.with_jammed(options.jammed.map(name => name.text()), start) catch e {
    name = system.unquoted_line(e.name)  // Quoting would respell a name such as 12" knife.
    fail Failure { trouble: :bad_input, message: "--jammed {name}: the machine has no such tool" }
  }

  run = plan.plan(machine, start, lineup) catch e {
    fail match e {
      plan.Refusal(refusal) => {
        Failure { trouble: :impossible_order, message: "{options.orders}: {refusal}" }
      }
      plan.Undecided(undecided) => {
        Failure { trouble: :undecided_order, message: "{options.orders}: {undecided}" }
      }
      changeover.Fault(fault) => {
        Failure { trouble: :failed_check, message: "a setup failed its check: {fault}" }
      }
    }
  }

  save(options.out, machine, start, lineup, run)
  io.write_stdout(report.travel_table(machine, lineup, run)) catch e {
    fail Failure { trouble: :lost_output, message: "the setups are saved, but can't print: {e}" }
  }
}

fn main() -> u8 {
  options = cli.read<Options>("slitter") catch e { return cli.report(e) }
  write_setups(options) catch e {
    return io.report(e.trouble.exit_code, "slitter: {e.message}")
  }

  0
}
