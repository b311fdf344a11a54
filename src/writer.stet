// Writes setup files in the format that legacy/slit.h describes.
import crc
import ./legacy { Setup, Step, max_tools }
import ./rails { Tool, is_safe }

data Move { tool: Size, distance: Int }

// Tools go left first, leftmost first, and then right, rightmost first.
spec fn comes_before(first: Move, second: Move) -> Bool {
  if second.distance < 0 {
    first.distance < 0 and first.tool < second.tool
  } else {
    first.distance < 0 or first.tool > second.tool
  }
}

spec fn has_move(moves: [Move], tool: Int) -> Bool {
  any move in moves { move.tool == tool }
}

spec fn are_right_and_in_order(moves: [Move], before: [Step], after: [Step]) -> Bool {
  before.size == after.size
    and every move in moves {
      move.tool < before.size
        and move.distance != 0
        and before[move.tool] + move.distance == after[move.tool]
    }
    and every j in 0..moves.size {
      every i in 0..j { comes_before(moves[i], moves[j]) }
    }
}

// Distances come from positions that are already whole steps, so no rounding carries over from one
// file to the next.
fn list_moves(before: [Step], after: [Step]) -> List<Move> {
  require before.size == after.size
  claim are_right_and_in_order(result, before, after)
  claim every tool in 0..before.size { before[tool] == after[tool] or has_move(result, tool) }

  var moves = List<Move>()
  for tool in 0..before.size {
    distance = after[tool] - before[tool]
    if distance < 0 { moves.push(Move { tool, distance }) }
  }

  for tool in reverse 0..before.size {
    invariant every move in moves { move.distance < 0 or move.tool >= tool }
    invariant every other in 0..before.size {
      after[other] == before[other]
        or (after[other] > before[other] and other < tool)
        or has_move(moves, other)
    }

    distance = after[tool] - before[tool]
    if distance > 0 { moves.push(Move { tool, distance }) }
  }

  moves
}

// If the machine makes the moves one at a time, its tools are safe after any number of them.
pub proof fn each_move_is_safe(
  tools: [Tool],
  before: [Step],
  after: [Step],
  done: Size,
  midway: [Step],
) {
  require is_safe(tools, before), is_safe(tools, after), midway.size == tools.size

  spec moves = list_moves(before, after)

  require done <= moves.size
  require every tool in 0..tools.size {
    midway[tool] == if has_move(moves[..done], tool) { after[tool] } else { before[tool] }
  }

  claim is_safe(tools, midway)
}

fn positions_checksum(positions: [Step]) -> u32 {
  var bytes = List<u8>()
  for position in positions { bytes.put_le32(u32(position)) }
  crc.crc32(0, bytes)
}

fn packed_bits(bits: [Bool]) -> List<u8> {
  claim result.size == bits.size.ceil_div(8)

  var bytes = List.filled(bits.size.ceil_div(8), u8(0))
  for at, is_set in bits {
    if is_set { bytes[at / 8] |= u8(1 << (at % 8)) }
  }

  bytes
}

// The file has these moves from this place on, in this order.
spec fn has_moves_at(file: [u8], at: Int, moves: [Move]) -> Bool {
  0 <= at and at + 6 * moves.size <= file.size and every i in 0..moves.size {
    file.le16(at + 6 * i) == moves[i].tool
      and file.le32(at + 6 * i + 2) == u32.wrap(moves[i].distance)
  }
}

// The file lists just the moves between these positions, in the order that `each_move_is_safe` is
// about. The decoder only finds where the tools end up, so it wouldn't notice an unsafe order.
pub spec fn lists_moves(file: [u8], before: [Step], after: [Step]) -> Bool {
  count_at = 10 + before.size.ceil_div(8)
  before.size == after.size
    and file.le16(count_at) == list_moves(before, after).size
    and has_moves_at(file, count_at + 2, list_moves(before, after))
}

// None of the moves that a machine would read from this file is for this tool.
pub spec fn has_no_move_for(file: [u8], tool_count: Size, tool: Int) -> Bool {
  count_at = 10 + tool_count.ceil_div(8)
  count = file.le16(count_at) else return false
  every i in 0..count { file.le16(count_at + 2 + 6 * i) != tool }
}

// Returns the file that takes the tools from one set of positions to the next setup.
pub fn encode(before: [Step], after: Setup) -> List<u8> {
  require before.size <= max_tools, after.positions.size == before.size
  claim lists_moves(result, before, after.positions)

  spec count_at = 10 + before.size.ceil_div(8)
  var file = copy "SLT1".bytes
  file.put_le16(u16(before.size))
  file.put_le32(positions_checksum(before))
  file.extend(packed_bits(after.lowered))

  moves = list_moves(before, after.positions)
  file.put_le16(u16(moves.size))
  for done, move in moves {
    invariant file.size == count_at + 2 + 6 * done and file.le16(count_at) == moves.size
    invariant has_moves_at(file, count_at + 2, moves[..done])

    file.put_le16(u16(move.tool))
    file.put_le32(u32.wrap(move.distance))  // A negative distance is in two's complement.
  }

  file.put_le32(crc.crc32(0, file))
  file
}
