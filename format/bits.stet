// Writes numbers of one width, lowest bit first, and pads them with zeros to a whole byte.
import cursor/low_bits { bit_at, is_clean_word, number_at, written_bit, written_number }

pub fn put(edit out: List<u8>, numbers: [u64], width: Int) {
  proved require 0 <= width <= 56, every number in numbers { Int(number) < 1 << width }
  spec start = old out.size

  claim out.size == start + (numbers.size * width + 7) / 8 and out[..start] == old out
  claim every row, number in numbers { number_at(out, 8 * start + row * width, width) == number }

  var pending = u64(0), pending_bits = 0
  for done, number in numbers {
    invariant 0 <= pending_bits < 8 and is_clean_word(pending, pending_bits)
    invariant 8 * out.size + pending_bits == 8 * start + done * width

    // Adding a number, and then flushing, leaves those before it where they were.
    invariant Stream { out, pending }.has(start, numbers[..done], width)

    spec before = Stream { out, pending }
    proof low_bits.append_keeps_bits(out, out.size, pending, pending_bits, number, width)
    pending |= number << pending_bits
    prove pending == low_bits.word_with_bits(before.pending, pending_bits, number, width)
    pending_bits += width
    spec added = Stream { out, pending }
    proof keeps_numbers(added, before, start, numbers[..done], width)
    prove added.has(start, numbers[..done + 1], width)
    flush(edit out, edit pending, edit pending_bits)
  }

  spec whole = Stream { out, pending }
  if pending_bits > 0 { out.push(u8(pending)) }
  proof reads_numbers(out, whole, start, numbers, width)
}

// Moves the whole bytes of `pending` to `out`.
fn flush(edit out: List<u8>, edit pending: u64, edit pending_bits: Int) {
  proved require is_clean_word(pending, pending_bits)
  spec start = old out.size
  spec end = 8 * start + old pending_bits
  spec before = Stream { out: old out, pending: old pending }

  claim 0 <= pending_bits < 8 and is_clean_word(pending, pending_bits)
  claim 8 * out.size + pending_bits == end and out[..start] == old out
  claim Stream { out, pending }.agrees_with(before, end)

  while pending_bits >= 8 {
    spec longer = out + [u8.wrap(pending)]
    proof low_bits.flush_keeps_bits(longer, out, out.size, pending, pending_bits, 1)
    out.push(u8.wrap(pending))
    pending >>= 8
    pending_bits -= 8
  }
}

// The bits that have been written, which are those of `out` and then those of `pending`.
spec data Stream { out: List<u8>, pending: u64 }

spec fn Stream.bit(self, at: Int) -> Int { written_bit(@out, @out.size, @pending, at) }

spec fn Stream.agrees_with(self, other: Stream, end: Int) -> Bool {
  every at in 0..end { @bit(at) == other.bit(at) }
}

// Whether it has these numbers from the byte `start` on.
spec fn Stream.has(self, start: Int, numbers: [u64], width: Int) -> Bool {
  every row, number in numbers {
    written_number(@out, @out.size, @pending, 8 * start + row * width, width) == number
  }
}

proof fn keeps_numbers(now: Stream, was: Stream, start: Int, numbers: [u64], width: Int) {
  spec end = 8 * start + numbers.size * width

  require start >= 0, width >= 0, was.has(start, numbers, width), now.agrees_with(was, end)

  claim now.has(start, numbers, width)

  prove every row, number in numbers {
    written_number(now.out, now.out.size, now.pending, 8 * start + row * width, width) == number
  } by {
    low_bits.matching_bits_give_same_number(
      now.out,
      now.out.size,
      now.pending,
      was.out,
      was.out.size,
      was.pending,
      end,
      8 * start + row * width,
      width,
    )
  }
}

proof fn reads_numbers(bytes: [u8], stream: Stream, start: Int, numbers: [u64], width: Int) {
  require start >= 0, width >= 0, stream.has(start, numbers, width)
  require every at in 0..8 * start + numbers.size * width { bit_at(bytes, at) == stream.bit(at) }

  claim every row, number in numbers {
    number_at(bytes, 8 * start + row * width, width) == number
  } by {
    at = 8 * start + row * width
    low_bits.written_number_reads_back(
      bytes, stream.out, stream.out.size, stream.pending, at, width,
    )
  }
}
