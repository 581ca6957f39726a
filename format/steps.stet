// A step is a clock change, stored as its difference from the change before. Most real changes come
// a whole number of half hours after the last, and go back to the offset before it. Those take two
// bytes, and say nothing of the zone's offsets or of the date, so other zones can use them too.
//
//   short   16 bits, little-endian. Bit 0 is clear, and the rest is the gap in half hours
//   long    a byte, then the gap and the new offset's number, both little-endian. In that byte:
//             bit 0        is set
//             bit 1        is set if the gap is in half hours, and clear if it's in seconds
//             bits 2 to 4  are the gap's size in bytes
//             bits 5 to 7  are the number's size in bytes, or 0 to go back as a short step does

const half_hour = 1800

// Reading a step may load this many bytes from its start, however short it is.
pub const reach = 16

// Appends a step. With no offset, it goes back to the one before the last change.
pub fn put(edit out: List<u8>, gap: Int, offset: Int?) {
  require 0 < gap < 1 << 56, 0 <= (offset else 0) < 1 << 56

  in_half_hours = gap % half_hour == 0
  units = if in_half_hours { gap / half_hour } else { gap }
  if in_half_hours and offset is none and units < 1 << 15 {
    out.put_le16(u16(units << 1))
    return
  }

  gap_size = byte_size(units)
  offset_size = if offset is some(number) { byte_size(number) } else { 0 }
  out.push(u8(1 | Int(in_half_hours) << 1 | gap_size << 2 | offset_size << 5))
  out.extend(u64(units).le_bytes()[..gap_size])
  out.extend(u64(offset else 0).le_bytes()[..offset_size])
}

fn byte_size(number: Int) -> Int { max(1, (u64(number).bit_width() + 7) / 8) }

// The state after a change: its time, the numbers of the offsets after and before it, and where the
// next step starts.
pub data Cursor { time: Int, offset: Int, previous_offset: Int, position: Int }

// Whether the bytes hold a step here that `after_step` can take without overflow.
pub fn Cursor.can_step(self, bytes: [u8]) -> Bool {
  if not (0 <= @position <= bytes.size - reach and -(1 << 56) <= @time <= 1 << 56) { return false }

  // No gap needs seven bytes of half hours.
  bytes[@position] & 0b11111 != 0b11111
}

// Returns the state after one more step.
pub inline fn Cursor.after_step(self, bytes: [u8]) -> Cursor {
  require 0 <= @position <= bytes.size - reach

  head = Int(bytes.load_le16(@position))
  if head & 1 == 0 {
    return Cursor {
      time: @time + (head >> 1) * half_hour,
      offset: @previous_offset,
      previous_offset: @offset,
      position: @position + 2,
    }
  }

  gap_size = (head >> 2) & 7
  offset_size = (head >> 5) & 7
  units = load(bytes, @position + 1, gap_size)
  Cursor {
    time: @time + if head & 2 == 0 { units } else { units * half_hour },
    offset: if offset_size == 0 {
      @previous_offset
    } else {
      load(bytes, @position + 1 + gap_size, offset_size)
    },
    previous_offset: @offset,
    position: @position + 1 + gap_size + offset_size,
  }
}

inline fn load(bytes: [u8], at: Int, size: Int) -> Int {
  Int(bytes.load_le64(at) & ((u64(1) << (8 * size)) - 1))
}
