// Cuts histories into stretches.
import ../format/steps
import ../format/stretches { Listed, Stretch, max_body_size }
import ./history { History }

pub type Packer { pub readonly rows: List<Stretch>, step_bytes: List<u8> }

pub fn Packer.new() -> Packer { Packer { rows: [], step_bytes: [] } }

pub fn Packer.add(edit self, history: History) {
  marks = history.marks
  for first in 0..marks.size by max_body_size + 1 {
    size = min(max_body_size, marks.size - first - 1)
    position = @step_bytes.size
    for index in first + 1..=first + size { put_step(edit @step_bytes, history, index) }
    list = Listed { position, size, previous_offset: history.offset_before(first) }
    @rows.push(Stretch { start: marks[first].at, offset: marks[first].offset, body: :listed(list) })
  }
}

pub fn Packer.put(self, edit out: List<u8>) { stretches.put(edit out, @rows, @step_bytes) }

// Appends the step that leads to a mark from the one before it.
fn put_step(edit out: List<u8>, history: History, index: Int) {
  mark = history.marks[index]
  goes_back = mark.offset == history.offset_before(index - 1)
  gap = mark.at - history.marks[index - 1].at
  steps.put(edit out, gap, if goes_back { none } else { mark.offset })
}
