// Cuts histories into runs that follow a rule, and the exceptions between them.
import ../format/rules { Clause, Run }
import ../format/stretches { Stretch }
import ../format/tail { Tail }
import ../format/yearly { Yearly }
import ./exceptions
import ./history { History }
import ./pool { Pool }
import ./runs

pub type Packer {
  pub readonly rows: List<Stretch>,
  clauses: List<Clause>,
  rule_rows: Map<List<Clause>, Int>,
  pool: Pool,
}

pub fn Packer.new() -> Packer {
  Packer { rows: [], clauses: [], rule_rows: Map(), pool: Pool.new() }
}

pub fn Packer.add(edit self, history: History) {
  tail = history.tail else return @add_marks(history, history.marks.size)

  // The tail's run takes over the last marks, as far back as it reproduces them. That saves their
  // stretch, and keeps the present in the last one, where a query looks first.
  var start = tail.start
  for mark in reverse history.marks {
    if mark.at != tail.turns.at(start - 1) or mark.offset != tail.offset(start - 1) { break }
    start -= 1
  }

  @add_marks(history, history.marks.size - (tail.start - start))
  @add_tail(Tail { ..tail, start })
}

// Adds stretches for the first `count` marks.
fn Packer.add_marks(edit self, history: History, count: Int) {
  marks = history.marks[..count]
  var packed = 0, next = 0
  while next < marks.size {
    if runs.find(marks[next..]) is some(found) {
      @rows.append(exceptions.pack(history, packed, next, edit @pool))
      run = Run { row: @rule_row(found.rule), per_year: found.rule.size, count: found.count }
      @rows.push(Stretch { start: marks[next].at, offset: marks[next].offset, body: :run(run) })
      next += found.count
      packed = next
    } else {
      next += 1
    }
  }

  @rows.append(exceptions.pack(history, packed, marks.size, edit @pool))
}

fn Packer.add_tail(edit self, tail: Tail) {
  // A run's clauses count their years from that of its first change.
  start = tail.turns.at(tail.start)
  rule = [tail.start, tail.start + 1].map(turn => {
    time = tail.turns.yearly(turn)
    years_on = time.years_on + turn.floor_div(2) - yearly.year_near(start)
    Clause { time: Yearly { ..time, years_on }, offset: tail.offset(turn) }
  })

  run = Run { row: @rule_row(rule), per_year: rule.size, count: tail.size() }
  @rows.push(Stretch { start, offset: rule[0].offset, body: :run(run), is_tail: true })
}

pub fn Packer.put(self, edit out: List<u8>) {
  stretches.put(edit out, @rows, @clauses, @pool.bytes)
}

// Returns where a rule's clauses start, after adding them if no other run has.
fn Packer.rule_row(edit self, rule: List<Clause>) -> Int {
  row = @rule_rows.get_or_insert(rule, @clauses.size)
  if row == @clauses.size { @clauses.extend(rule) }
  row
}
