// Tables that were altered and then given a good checksum. Each is either refused, or is a table of
// some other history, whose answers agree with each other.
import crc
import packedzones { Builder, Change, Offset, Table }
import random
import ./model { Plain, expect_agreement_with }
import ./regular

// A table with every part of the format.
fn sample() -> List<u8> {
  var plain = regular.american(2007, 8)
  for gap in [1, 3600, 7200, 1 << 33] {
    last = plain.changes[plain.changes.size - 1]
    offset = if gap == 1 { Offset { seconds: 75, abbreviation: "é" } } else { plain.initial }
    plain.changes.push(Change { at: last.at + gap, offset })
  }

  var builder = Builder.new()
  builder.add("A/a", plain.initial, plain.changes)
  builder.add("A/b", plain.initial, plain.changes[15..])
  builder.add("c", Offset { seconds: 0 }, [])
  builder.build()
}

// Returns whether the table opens.
fn expect_refused_or_consistent(take bytes: List<u8>) -> Bool {
  end = bytes.size - 4
  bytes.store_le32(end, crc.crc32(0, bytes[..end]))
  table = Table.open(bytes) catch problem {
    expect problem == :malformed
    return false
  }

  for name in table.names() {
    zone = table.zone(name) else panic("a listed zone wasn't found")
    plain = Plain.of_zone(zone) else return true  // A forged run can be too long to list.
    expect_agreement_with(zone, plain)
  }

  true
}

test "a table with any one bit flipped" {
  bytes = sample()
  var opened = 0
  for bit in 8 * 4..8 * (bytes.size - 4) {
    var forged = copy bytes
    forged[bit / 8] ^= u8(1) << (bit % 8)
    opened += Int(expect_refused_or_consistent(forged))
  }

  expect 0 < opened < 8 * (bytes.size - 8)
}

test "a table with bytes replaced, added or removed" (seed: u64) {
  var rng = random.new(seed)
  bytes = sample()
  for _ in 0..50 {
    var forged = copy bytes
    for _ in 0..rng.between(1, 3) {
      at = rng.between(4, forged.size - 5)
      byte = [u8(0), 1, 0x7f, 0x80, 0xff, u8(rng.below(256))][rng.below(6)]
      match rng.below(6) {
        0 => forged.insert(at, byte)
        1 => _ = forged.remove(at)
        else => forged[at] = byte
      }
    }

    _ = expect_refused_or_consistent(forged)
  }
}
