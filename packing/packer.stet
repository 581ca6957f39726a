// Cuts histories into runs that follow a rule, and the exceptions between them.
import ../format/rules { Clause, Run }
import ../format/stretches { Stretch }
import ./exceptions
import ./history { History }
import ./pool { Pool }
import ./runs

pub type Packer {
  pub readonly rows: List<Stretch>,
  clauses: List<Clause>,
  rule_rows: Map<List<Clause>, Int>,
  pool: Pool,
}

pub fn Packer.new() -> Packer {
  Packer { rows: [], clauses: [], rule_rows: Map(), pool: Pool.new() }
}

pub fn Packer.add(edit self, history: History) {
  marks = history.marks
  var packed = 0, next = 0
  while next < marks.size {
    if runs.find(marks[next..]) is some(found) {
      @rows.append(exceptions.pack(history, packed, next, edit @pool))
      run = Run { row: @rule_row(found.rule), per_year: found.rule.size, count: found.count }
      @rows.push(Stretch { start: marks[next].at, offset: marks[next].offset, body: :run(run) })
      next += found.count
      packed = next
    } else {
      next += 1
    }
  }

  @rows.append(exceptions.pack(history, packed, marks.size, edit @pool))
}

pub fn Packer.put(self, edit out: List<u8>) {
  stretches.put(edit out, @rows, @clauses, @pool.bytes)
}

// Returns where a rule's clauses start, after adding them if no other run has.
fn Packer.rule_row(edit self, rule: List<Clause>) -> Int {
  row = @rule_rows.get_or_insert(rule, @clauses.size)
  if row == @clauses.size { @clauses.extend(rule) }
  row
}
