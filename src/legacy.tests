// These tests call the real C code.
import codec
import crc

const start: List<Step> = [100, 200, 300]

fn sample() -> Setup {
  Setup { positions: [40, 350, 500], lowered: [true, false, true] }
}

// Replaces the checksum at the end of a file with a right one.
fn resealed(file: [u8]) -> List<u8> {
  var sealed = copy file[..file.size - 4]
  sealed.put_le32(crc.crc32(0, sealed))
  sealed
}

fn refusal(before: [Step], file: [u8]) -> Text {
  _ = Legacy.decode(before, file) catch e { return e.message }
  "accepted"
}

test "a file is laid out as slit.h says" {
  expect codec.hex(Legacy.encode(start, sample()))
    == "534c543103002bb7e4120503000000c4ffffff0200c800000001009600000020b718e3"
}

test "the decoder finds what the old writer was given" (tools: List<(Step, Step, Bool)>) {
  before = tools.map(tool => tool.0)
  after = Setup { positions: tools.map(tool => tool.1), lowered: tools.map(tool => tool.2) }
  expect Legacy.decode(before, Legacy.encode(before, after)) == after
}

test "a file is refused out of turn, or on another machine" {
  file = Legacy.encode(start, sample())
  expect refusal(sample().positions, file) == "the file starts from other positions"
  expect refusal([100, 200], file) == "the file is for another number of tools"
  expect refusal(start, "a file of some other kind") == "it isn't a setup file"
}

test "a flipped bit or a lost end is noticed" {
  file = Legacy.encode(start, sample())
  for at in 0..file.size {
    expect refusal(start, file[..at]) != "accepted"
    for bit in 0..8 {
      var damaged = copy file
      damaged[at] ^= u8(1 << bit)
      expect refusal(start, damaged) != "accepted"
    }
  }
}

test "a right checksum doesn't excuse impossible contents" {
  (at, byte, message) = each(
    (11, u8(4), "the file is damaged"),   // One more move than there is.
    (13, u8(3), "a move is impossible"),  // A tool that doesn't exist.
    (15, u8(0), "a move is impossible"),  // Past the left end.
  )

  var file = Legacy.encode(start, sample())
  file[at] = byte
  expect refusal(start, resealed(file)) == message
}
