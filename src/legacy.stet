// The old C module in legacy/, which legacy.c connects to this port. The command uses its decoder
// to check each new file. Only the tests call its writer, to compare the new one with it.
import glue

// The old format counts tools in 16 bits, and steps in a signed 32.
pub const max_tools = 65_535
pub const max_step = 2_147_483_647

// A position on a rail, in whole machine steps from its left end.
pub type Step = Int where 0 <= it <= max_step

// Where each of the machine's tools stands, and whether it's lowered onto the cardboard.
pub data Setup { positions: List<Step>, lowered: List<Bool> } where positions.size == lowered.size

pub port Legacy {
  encode(before: [Step], after: Setup) readonly -> List<u8>
    require before.size <= max_tools, after.positions.size == before.size

  decode(before: [Step], file: [u8]) readonly -> Setup fails glue.LibraryError
    require before.size <= max_tools
}
