// Cuts histories into stretches.
import ../format/rules { Clause, Run }
import ../format/steps
import ../format/stretches { Body, Listed, Stretch, max_body_size }
import ./history { History, Mark }
import ./runs

pub type Packer {
  pub readonly rows: List<Stretch>,
  clauses: List<Clause>,
  rule_rows: Map<List<Clause>, Int>,
  step_bytes: List<u8>,
}

pub fn Packer.new() -> Packer {
  Packer { rows: [], clauses: [], rule_rows: Map(), step_bytes: [] }
}

pub fn Packer.add(edit self, history: History) {
  marks = history.marks
  var packed = 0, next = 0
  while next < marks.size {
    if runs.find(marks[next..]) is some(found) {
      @add_exceptions(history, packed, next)
      run = Run { row: @rule_row(found.rule), per_year: found.rule.size, count: found.count }
      @push(marks[next], :run(run))
      next += found.count
      packed = next
    } else {
      next += 1
    }
  }

  @add_exceptions(history, packed, marks.size)
}

pub fn Packer.put(self, edit out: List<u8>) {
  stretches.put(edit out, @rows, @clauses, @step_bytes)
}

fn Packer.push(edit self, first: Mark, body: Body) {
  @rows.push(Stretch { start: first.at, offset: first.offset, body })
}

// Returns where a rule's clauses start, after adding them if no other run has.
fn Packer.rule_row(edit self, rule: List<Clause>) -> Int {
  row = @rule_rows.get_or_insert(rule, @clauses.size)
  if row == @clauses.size { @clauses.extend(rule) }
  row
}

// Adds the marks start..end, which follow no rule.
fn Packer.add_exceptions(edit self, history: History, start: Int, end: Int) {
  for first in start..end by max_body_size + 1 {
    size = min(max_body_size, end - first - 1)
    position = @step_bytes.size
    for index in first + 1..=first + size { put_step(edit @step_bytes, history, index) }
    list = Listed { position, size, previous_offset: history.offset_before(first) }
    @push(history.marks[first], :listed(list))
  }
}

// Appends the step that leads to a mark from the one before it.
fn put_step(edit out: List<u8>, history: History, index: Int) {
  mark = history.marks[index]
  goes_back = mark.offset == history.offset_before(index - 1)
  gap = mark.at - history.marks[index - 1].at
  steps.put(edit out, gap, if goes_back { none } else { mark.offset })
}
