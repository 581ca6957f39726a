// What a zone does after its last listed change, and whether that fits its history.
import ./format/columns { Value }
import ./format/turns { Turn, Turns }
import ./packedzones { Change, InvalidFuture, Offset }
import ./posix

pub type Future = fixed(Offset) | seasonal(Seasons)

// Each year's first turn brings in the offset `first`, and its second brings in `second`.
pub type Seasons {
  pub readonly turns: Turns,
  pub readonly first: Offset,
  pub readonly second: Offset,
}
  claim @turns.are_ordered()

pub fn read(text: Str) -> Future fails InvalidFuture {
  rule = posix.parse(text) else fail :unreadable
  daylight = rule.daylight else return :fixed(rule.standard)
  northern = Turns { first: daylight.start, second: daylight.end }
  southern = Turns { first: daylight.end, second: daylight.start }
  if northern.meet() {
    :fixed(daylight.offset)
  } else if northern.alternate() {
    :seasonal(Seasons { turns: northern, first: daylight.offset, second: rule.standard })
  } else if southern.alternate() {
    :seasonal(Seasons { turns: southern, first: rule.standard, second: daylight.offset })
  } else {
    fail :not_alternating
  }
}

// Whether it gives the offset that the last change brings in, at that change's second. With no
// changes, it has to give the initial offset for good.
pub fn Future.agrees_with(self, initial: Offset, changes: [Change]) -> Bool {
  match self {
    :fixed(offset) => offset == (changes.last()?.offset else initial)
    :seasonal(seasons) => changes.last() is some(last) and seasons.offset_at(last.at) == last.offset
  }
}

fn Seasons.offset_at(self, time: Value) -> Offset { @offset_of(@turns.first_after(time) - 1) }

fn Seasons.offset_of(self, turn: Turn) -> Offset {
  if turn % 2 == 0 { @first } else { @second }
}
