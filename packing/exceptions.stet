// Cuts the changes that follow no rule into lists of steps, where other zones' can be reused.
import ../format/steps
import ../format/stretches { Listed, Stretch, max_body_size }
import ./history { History }
import ./pool { Pool }

// About how many bytes a stretch takes in a table of the real zones.
const stretch_cost = 9

// The step from each of some marks to the next. Step i is the bytes bounds[i]..bounds[i + 1].
type Encoded { bytes: List<u8>, bounds: List<Int> }

// Returns stretches for the marks start..end, and stores their steps in the pool.
pub fn pack(history: History, start: Int, end: Int, edit pool: Pool) -> List<Stretch> {
  encoded = encode(history, start, end)
  sizes = plan(encoded, end - start, pool)

  var rows = List<Stretch>(), first = 0
  while first < sizes.size {
    size = sizes[first]
    starts = encoded.bounds[first..first + size].map(bound => bound - encoded.bounds[first])
    position = pool.store(encoded.steps(first, size), starts)
    list = Listed { position, size, previous_offset: history.offset_before(start + first) }
    mark = history.marks[start + first]
    rows.push(Stretch { start: mark.at, offset: mark.offset, body: :listed(list) })
    first += size + 1
  }

  rows
}

fn encode(history: History, start: Int, end: Int) -> Encoded {
  var encoded = Encoded { bytes: [], bounds: [0] }
  for index in start + 1..end {
    mark = history.marks[index]
    goes_back = mark.offset == history.offset_before(index - 1)
    gap = mark.at - history.marks[index - 1].at
    steps.put(edit encoded.bytes, gap, if goes_back { none } else { mark.offset })
    encoded.bounds.push(encoded.bytes.size)
  }

  encoded
}

fn Encoded.steps(self, first: Int, count: Int) -> [u8] {
  @bytes[@bounds[first]..@bounds[first + count]]
}

// Returns, for each mark, how many steps a stretch should have if it starts there. It works from
// the end, and finds the cheapest way to store the rest, where steps that the pool has are free.
fn plan(encoded: Encoded, mark_count: Int, pool: Pool) -> List<Int> {
  var sizes = List.filled(mark_count, 0), costs = List.filled(mark_count + 1, 0)
  for first in reverse 0..mark_count {
    longest = min(max_body_size, mark_count - first - 1)
    known = pool.longest_match(encoded.steps(first, longest)).size
    costs[first] = Int.max_value()
    for size in 0..=longest {
      bytes = encoded.bounds[first + size] - encoded.bounds[first]
      cost = stretch_cost + (if bytes <= known { 0 } else { bytes }) + costs[first + size + 1]
      if cost <= costs[first] { (costs[first], sizes[first]) = (cost, size) }
    }
  }

  sizes
}
