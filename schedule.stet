// What a zone does after its last listed change, and whether that fits its history.
//
// A future is the text that a caller gives. A schedule is what that text means, in any year. A tail
// (format/tail.stet) is the changes that a schedule adds to one history.
import ./format/columns { Value }
import ./format/turns { Turn, Turns }
import ./packedzones { Change, InvalidFuture, Offset, latest_change }
import ./posix

pub type Schedule = fixed(Offset) | seasonal(Seasons)

// Each year's first turn brings in the offset `first`, and its second brings in `second`.
pub type Seasons {
  pub readonly turns: Turns,
  pub readonly first: Offset,
  pub readonly second: Offset,
}
  claim @turns.are_ordered()

// The changes that the schedule adds to some listed ones.
pub spec fn Schedule.changes_after(self, listed: [Change]) -> [Change] {
  :seasonal(seasons) = self else return []
  last = listed.last() else return []
  time = Value.of(last.at) else return []
  range_list(seasons.turns.first_after(time), seasons.turns.first_after(latest_change))
    .map(turn => seasons.change(turn))
}

spec fn Seasons.change(self, number: Int) -> Change {
  turn = Turn.of(number) else 0
  Change { at: @turns.at(turn), offset: @offset_of(turn) }
}

pub fn Schedule.read(future: Str) -> Schedule fails InvalidFuture {
  rule = posix.parse(future) else fail :unreadable
  daylight = rule.daylight else return :fixed(rule.standard)
  northern = Turns { first: daylight.start, second: daylight.end }
  southern = Turns { first: daylight.end, second: daylight.start }
  if northern.meet() {
    :fixed(daylight.offset)
  } else if northern.check_are_ordered() {
    :seasonal(Seasons { turns: northern, first: daylight.offset, second: rule.standard })
  } else if southern.check_are_ordered() {
    :seasonal(Seasons { turns: southern, first: rule.standard, second: daylight.offset })
  } else {
    fail :not_alternating
  }
}

// Whether it gives the offset that the last change brings in, at that change's second. With no
// changes, it has to give the initial offset for good.
pub fn Schedule.agrees_with(self, initial: Offset, changes: [Change]) -> Bool {
  match self {
    :fixed(offset) => offset == (changes.last()?.offset else initial)
    :seasonal(seasons) => changes.last() is some(last) and seasons.offset_at(last.at) == last.offset
  }
}

fn Seasons.offset_at(self, time: Value) -> Offset { @offset_of(@turns.first_after(time) - 1) }

fn Seasons.offset_of(self, turn: Turn) -> Offset {
  if turn % 2 == 0 { @first } else { @second }
}

// A schedule adds each of its changes that's later than the last listed one and in range, and no
// other. So it can't move, hide or repeat a listed change.
pub proof fn adds_just_later_changes(seasons: Seasons, listed: [Change], last: Change, turn: Turn) {
  require listed.last() == last, Value.of(last.at) is not none

  spec added = Schedule.seasonal(seasons).changes_after(listed)

  claim every change in added { last.at < change.at <= latest_change }
  claim every index in 1..added.size { added[index - 1].at < added[index].at }
  claim if last.at < seasons.turns.at(turn) <= latest_change {
    added.has(seasons.change(turn))
  } by {
    prove added[turn - seasons.turns.first_after(last.at)] == seasons.change(turn)
  }
}

// A schedule agrees just if the last listed change brings in the offset of the season that it's in.
pub proof fn agrees_by_season(
  seasons: Seasons,
  initial: Offset,
  listed: [Change],
  last: Change,
  turn: Turn,
) {
  require listed.last() == last, Value.of(last.at) is not none
  require turn < 1 << 32, seasons.turns.at(turn) <= last.at < seasons.turns.at(turn + 1)

  claim Schedule.seasonal(seasons).agrees_with(initial, listed)
    == (last.offset == seasons.change(turn).offset)
}
