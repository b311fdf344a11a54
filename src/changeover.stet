// Checks a setup file through the old decoder. Everything that the command saves or reports comes
// from a Changeover, and only this check can make one.
import glue
import ./layout { Mark }
import ./legacy { Legacy, Setup, Step }
import ./rails { Kind, Tool, is_safe }

pub type Changeover {
  pub readonly file: List<u8>,
  pub readonly before: List<Step>,
  pub readonly after: Setup,  // This is what the decoder made of the file.
}
  claim @before.size == @after.positions.size

// Any of these means that this program has a bug.
pub type Fault = undecodable(Text) | misplaced(tool: Text) | wrong_marks

Fault is Shown {
  fn text(self) -> LogLine {
    match self {
      :undecodable(reason) => "the old decoder refused its file: {reason}"
      :misplaced(tool) => "its file puts {tool} out of reach, or too close to its neighbor"
      :wrong_marks => "its file doesn't make the cuts and creases that were asked for"
    }
  }
}

// Each mark has exactly one lowered tool, which is of the right kind and isn't jammed, and no other
// tool is lowered.
pub spec fn makes_exactly(tools: [Tool], setup: Setup, marks: [Mark]) -> Bool {
  setup.positions.size == tools.size
    and every mark in marks {
      any i in 0..tools.size {
        setup.lowered[i] and is_on(tools[i], setup.positions[i], mark)
      }
    }
    and every i in 0..tools.size {
      if setup.lowered[i] {
        (any mark in marks { is_on(tools[i], setup.positions[i], mark) }) and every j in 0..i {
          not setup.lowered[j] or setup.positions[j] != setup.positions[i]
        }
      }
    }
}

spec fn is_on(tool: Tool, position: Step, mark: Mark) -> Bool {
  tool.works_as(mark.kind) and position == mark.step
}

// A tool of this kind is lowered on this step.
pub spec fn has_mark(tools: [Tool], setup: Setup, kind: Kind, step: Int) -> Bool {
  setup.positions.size == tools.size and any i in 0..tools.size {
    setup.lowered[i] and tools[i].kind == kind and setup.positions[i] == step
  }
}

fn has_right_marks(tools: [Tool], setup: Setup, marks: [Mark]) -> Bool {
  require setup.positions.size == tools.size
  claim if result { makes_exactly(tools, setup, marks) }

  var made = List<Mark>()
  for at, tool in tools {
    invariant every mark in made {
      marks.has(mark) and any i in 0..at {
        setup.lowered[i] and is_on(tools[i], setup.positions[i], mark)
      }
    }

    invariant every i in 0..at {
      if setup.lowered[i] {
        (any mark in made { is_on(tools[i], setup.positions[i], mark) }) and every j in 0..i {
          not setup.lowered[j] or setup.positions[j] != setup.positions[i]
        }
      }
    }

    if not setup.lowered[at] { continue }
    if tool.is_jammed { return false }
    mark = Mark { kind: tool.kind, step: setup.positions[at] }
    if not marks.has(mark) or made.any(other => other.step == mark.step) { return false }
    made.push(mark)
  }

  marks.all(mark => made.has(mark))
}

pub fn Changeover.checked(tools: [Tool], before: [Step], file: [u8], marks: [Mark]) -> Changeover {
  require before.size == tools.size
  claim if succeeds { result.file == file and result.before == before }
  claim if succeeds {
    any Legacy.decode(start, bytes) returned decoded {
      start == before and bytes == file and decoded == result.after
    }
  }

  claim if succeeds {
    is_safe(tools, result.after.positions) and makes_exactly(tools, result.after, marks)
  }

  after = Legacy.decode(before, file) catch glue.LibraryError(e) {
    fail Fault.undecodable(e.message)
  }

  if after.positions.size != tools.size { fail Fault.wrong_marks }
  if rails.find_misplaced(tools, after.positions) is some(at) {
    fail Fault.misplaced(tools[at].name)
  }

  if not has_right_marks(tools, after, marks) { fail Fault.wrong_marks }
  Changeover { file, before, after }
}

// Distances are in steps.
pub data Travel { tools_moved: Int, total: Int, longest: Int }

spec fn Changeover.distance(self, tool: Int) -> Int {
  if 0 <= tool < @before.size { (@after.positions[tool] - @before[tool]).abs() } else { 0 }
}

pub fn Changeover.travel(self) -> Travel {
  claim result.total == range_list(0, @before.size).sum(tool => @distance(tool))
  claim result.tools_moved == range_list(0, @before.size).count(tool => @distance(tool) > 0)
  claim every tool in 0..@before.size { @distance(tool) <= result.longest }
  claim result.longest == 0 or any tool in 0..@before.size { @distance(tool) == result.longest }

  var travel = Travel { tools_moved: 0, total: 0, longest: 0 }
  for tool, start in @before {
    distance = (@after.positions[tool] - start).abs()
    if distance > 0 { travel.tools_moved += 1 }
    travel.total += distance
    travel.longest = max(travel.longest, distance)
  }

  travel
}
