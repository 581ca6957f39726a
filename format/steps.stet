// A step is a clock change, stored as its difference from the change before. Most real changes come
// a whole number of half hours after the last, and go back to the offset before it. Those take two
// bytes, and say nothing of the zone's offsets or of the date, so other zones can use them too.
//
//   short   16 bits, little-endian. Bit 0 is clear, and the rest is the gap in half hours
//   long    a byte, then the gap and the new offset's number, both little-endian. In that byte:
//             bit 0        is set
//             bit 1        is set if the gap is in half hours, and clear if it's in seconds
//             bits 2 to 4  are the gap's size in bytes
//             bits 5 to 7  are the number's size in bytes, or 0 to go back as a short step does
import ./listing { Entry }

const half_hour = 1800

// Reading a step may load this many bytes from its start, however short it is.
pub const reach = 16

// A step as the format defines it, and how many bytes it takes.
pub spec data Step { gap: Int, offset: Int?, size: Int }

// The step that some bytes start with.
pub spec fn first_step(bytes: [u8]) -> Step {
  head = number_in(bytes, 0, 1)
  if head % 2 == 0 {
    return Step { gap: number_in(bytes, 0, 2) / 2 * half_hour, offset: none, size: 2 }
  }

  (gap_size, offset_size) = (head / 4 % 8, head / 32)
  units = number_in(bytes, 1, gap_size)
  Step {
    gap: if head / 2 % 2 == 0 { units } else { units * half_hour },
    offset: if offset_size == 0 { none } else { number_in(bytes, 1 + gap_size, offset_size) },
    size: 1 + gap_size + offset_size,
  }
}

// No gap needs seven bytes of half hours.
spec fn is_valid_head(head: u8) -> Bool { head % 32 != 31 }

spec fn number_in(bytes: [u8], at: Int, size: Int) -> Int {
  if 0 <= at <= at + size <= bytes.size { little_endian(bytes[at..at + size]) } else { 0 }
}

// Appends a step. With no offset, it goes back to the one before the last change.
pub fn put(edit out: List<u8>, gap: Int, offset: Int?) {
  require 0 < gap < 1 << 56, 0 <= (offset else 0) < 1 << 56

  // Wherever its bytes are put, it reads back as it was written.
  claim out.starts_with(old out) and out.size > old out.size and is_valid_head(out[old out.size])
  claim every rest: List<u8> {
    found = first_step(out[old out.size..] + rest)
    found.gap == gap and found.offset == offset and found.size == out.size - old out.size
  }

  in_half_hours = gap % half_hour == 0
  units = if in_half_hours { gap / half_hour } else { gap }
  if in_half_hours and offset is none and units < 1 << 15 {
    out.put_le16(u16(units << 1))
    return
  }

  gap_size = byte_size(units)
  offset_size = if offset is some(number) { byte_size(number) } else { 0 }
  out.push(u8(1 | Int(in_half_hours) << 1 | gap_size << 2 | offset_size << 5))
  put_number(edit out, units, gap_size)
  put_number(edit out, offset else 0, offset_size)
}

fn byte_size(number: Int) -> Int {
  require 0 <= number < 1 << 56

  claim 1 <= result <= 7 and number < 1 << (8 * result)
  claim if number < 1 << 48 { result < 7 }

  max(1, (u64(number).bit_width() + 7) / 8)
}

fn put_number(edit out: List<u8>, number: Int, size: Int) {
  require 0 <= size <= 7, 0 <= number < 1 << (8 * size)

  claim out.starts_with(old out) and out.size == old out.size + size
  claim little_endian(out[old out.size..]) == number

  out.extend(u64(number).le_bytes()[..size])
}

// The state after a change: its time, the numbers of the offsets after and before it, and where the
// next step starts.
pub data Cursor { time: Int, offset: Int, previous_offset: Int, position: Int }

// A Cursor for proofs, whose numbers have no limits.
pub spec data State { time: Int, offset: Int, previous_offset: Int, position: Int }

pub spec fn Cursor.state(self) -> State {
  State { time: @time, offset: @offset, previous_offset: @previous_offset, position: @position }
}

pub spec fn State.entry(self) -> Entry { Entry { at: @time, offset: @offset } }

pub spec fn State.next(self, bytes: [u8]) -> State {
  opaque
  step = first_step(if 0 <= @position <= bytes.size { bytes[@position..] } else { [] })
  State {
    time: @time + step.gap,
    offset: step.offset else @previous_offset,
    previous_offset: @offset,
    position: @position + step.size,
  }
}

pub spec fn State.can_step(self, bytes: [u8]) -> Bool {
  0 <= @position <= bytes.size - reach
    and -(1 << 56) <= @time <= 1 << 56
    and is_valid_head(bytes[@position])
}

// Whether the bytes hold a step here that `after_step` can take without overflow.
fn Cursor.check_can_step(self, bytes: [u8]) -> Bool {
  claim result == @state().can_step(bytes)
  claim never panics

  if not (0 <= @position <= bytes.size - reach and -(1 << 56) <= @time <= 1 << 56) { return false }
  bytes[@position] & 0b11111 != 0b11111
}

// Returns the state after one more step, or none unless the bytes hold one here.
pub inline fn Cursor.checked_step(self, bytes: [u8]) -> Cursor? {
  claim (result is not none) == @state().can_step(bytes)
  claim if result is some(next) { next.state() == @state().next(bytes) }
  claim never panics

  if @check_can_step(bytes) { @after_step(bytes) } else { none }
}

// The same, for bytes that `open` has checked, so that a query needn't check them again. Nothing
// enforces that at run time, so tests, whose bytes Stet damages, have to call `checked_step`.
pub inline fn Cursor.after_step(self, bytes: [u8]) -> Cursor {
  require 0 <= @position <= bytes.size - reach
  proved require @state().can_step(bytes)

  claim result.state() == @state().next(bytes)
  claim never panics

  head = Int(bytes.load_le16(@position))
  if head & 1 == 0 {
    return Cursor {
      time: @time + (head >> 1) * half_hour,
      offset: @previous_offset,
      previous_offset: @offset,
      position: @position + 2,
    }
  }

  gap_size = (head >> 2) & 7
  offset_size = (head >> 5) & 7
  units = load(bytes, @position + 1, gap_size)
  Cursor {
    time: @time + if head & 2 == 0 { units } else { units * half_hour },
    offset: if offset_size == 0 {
      @previous_offset
    } else {
      load(bytes, @position + 1 + gap_size, offset_size)
    },
    previous_offset: @offset,
    position: @position + 1 + gap_size + offset_size,
  }
}

inline fn load(bytes: [u8], at: Int, size: Int) -> Int {
  proved require 0 <= at <= bytes.size - 8, 0 <= size <= 7

  claim result == little_endian(bytes[at..at + size]) and result < 1 << (8 * size)

  proof loads_64(bytes, at)
  Int(bytes.load_le64(at) & ((u64(1) << (8 * size)) - 1))
}
