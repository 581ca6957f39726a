// The steps of every zone, with an index that finds those that have been stored before.

// The index knows a step by this many bytes from its start.
const key_size = 4

// A search tries only this many of the latest candidates, so that building takes linear time.
const max_candidates = 256

pub type Pool { pub readonly bytes: List<u8>, positions: Map<u32, List<Int>> }

pub data Match { position: Int, size: Int }

pub fn Pool.new() -> Pool { Pool { bytes: [], positions: Map() } }

// Returns the longest start of `wanted` that was found in the pool, which may be empty.
pub fn Pool.longest_match(self, wanted: [u8]) -> Match {
  claim result.size <= wanted.size
  claim @bytes.slice(result.position, result.position + result.size) == wanted[..result.size]

  var best = Match { position: 0, size: 0 }
  if wanted.size < key_size { return best }
  candidates = @positions.get(wanted.load_le32(0)) else return best
  for position in reverse candidates.last_items(max_candidates) {
    size = wanted.common_prefix(@bytes[position..]).size
    if size > best.size { best = Match { position, size } }
    if size == wanted.size { break }
  }

  best
}

// Returns where some steps are in the pool, after appending them if they weren't found. `starts`
// has the position of each step among them.
pub fn Pool.store(edit self, steps: [u8], starts: [Int]) -> Int {
  // The steps are there, and those of other zones are left as they were.
  claim @bytes.slice(result, result + steps.size) == steps
  claim @bytes.starts_with(old @bytes)

  found = @longest_match(steps)
  if found.size == steps.size { return found.position }

  position = @bytes.size
  @bytes.extend(steps)
  for start in starts {
    if steps.le32(start) is some(key) { @positions.get_or_insert(key, []).push(position + start) }
  }

  position
}
