// Collects zones' histories, and writes the table.
part of packedzones

// A change can be up to about a billion years from 1970, which is 2^55 seconds.
pub const earliest_change = limits.earliest_change
pub const latest_change = limits.latest_change

// The last two have the position of the change in the list that was given.
pub type InvalidZone = duplicate_name | out_of_range(Int) | out_of_order(Int)

InvalidZone is Shown {
  fn text(self) -> Text {
    match self {
      :duplicate_name => "the table already has a zone of this name"
      :out_of_range(index) => "change {index} is over a billion years from 1970"
      :out_of_order(index) => "change {index} isn't later than the one before it"
    }
  }
}

// These aren't cases of InvalidZone, so that a caller who gives no future needn't handle them.
pub type InvalidFuture = unreadable | not_alternating | disagrees

InvalidFuture is Shown {
  fn text(self) -> Text {
    match self {
      :unreadable => "the future isn't a POSIX TZ rule, or has daylight time with no dates"
      :not_alternating => "the future's two changes don't take turns in every year"
      :disagrees => "the future doesn't agree with the end of the zone's history"
    }
  }
}

pub type Builder {
  // These three give each value a number, which is its position.
  abbreviations: Map<Text, Int>,
  offsets: Map<StoredOffset, Int>,
  histories: Map<History, Int>,
  zone_histories: Map<Text, Int>,
}
  claim every number, entry in @abbreviations.entry_list() { entry.value == number }
  claim every number, entry in @offsets.entry_list() { entry.value == number }
  claim every number, entry in @histories.entry_list() { entry.value == number }

// Whether the builder has a zone of this name, with exactly this history.
pub spec fn Builder.has_zone(self, name: Str, initial: Offset, changes: [Change]) -> Bool {
  opaque
  row = @zone_histories.get(name) else return false
  entry = @histories.entry_list().get(row) else return false
  @has_offset(entry.key.initial, initial) and @has_changes(entry.key.changes(), changes)
}

spec fn Builder.has_changes(self, marks: [Entry], changes: [Change]) -> Bool {
  marks.size == changes.size and every index, mark in marks {
    mark.at == changes[index].at and @has_offset(mark.offset, changes[index].offset)
  }
}

spec fn Builder.has_offset(self, number: Int, offset: Offset) -> Bool {
  stored = @offsets.entry_list().get(number) else return false
  abbreviation = @abbreviations.entry_list().get(stored.key.label / 2) else return false
  offset.seconds == stored.key.seconds
    and Int(offset.is_dst) == stored.key.label % 2
    and offset.abbreviation == abbreviation.key
}

// Whether every offset keeps the number that it had, and the zones are as they were.
spec fn Builder.extends(self, earlier: Builder) -> Bool {
  earlier.abbreviations.entry_list().is_prefix_of(@abbreviations.entry_list())
    and earlier.offsets.entry_list().is_prefix_of(@offsets.entry_list())
    and identical(@histories, earlier.histories)
    and identical(@zone_histories, earlier.zone_histories)
}

// The label is twice the abbreviation's number, plus 1 for daylight saving time.
data StoredOffset { seconds: Int, label: Int }

pub fn Builder.new() -> Builder {
  claim result.zone_histories.is_empty()

  Builder { abbreviations: Map(), offsets: Map(), histories: Map(), zone_histories: Map() }
}

// Whether the name is new, and the changes are in range and in order.
spec fn Builder.can_add(self, name: Str, changes: [Change]) -> Bool {
  is_in_range = every change in changes { earliest_change <= change.at <= latest_change }
  is_in_order = every index in 1..changes.size { changes[index - 1].at < changes[index].at }
  is_in_range and is_in_order and not @zone_histories.has(name)
}

// Whether no other name has appeared, and the zones that were added before are left as they were.
spec fn Builder.adds_only(self, earlier: Builder, name: Str) -> Bool {
  has_same_names = every other: Text {
    other == name or @zone_histories.has(other) == earlier.zone_histories.has(other)
  }

  has_same_names and every other: Text {
    every initial: Offset {
      every changes: List<Change> {
        if earlier.has_zone(other, initial, changes) { @has_zone(other, initial, changes) }
      }
    }
  }
}

// Adds a zone, which has the offset `initial` until its first change, and keeps its last offset for
// good. Each change has to be later than the one before.
pub fn Builder.add(edit self, name: Str, initial: Offset, changes: [Change]) fails InvalidZone {
  claim succeeds == (old self).can_add(name, changes)
  claim if succeeds { @has_zone(name, initial, changes) } else { identical(self, old self) }
  claim @adds_only(old self, name)

  @check_can_add(name, changes)
  history = @numbered(initial, changes)
  @insert(name, history)
}

// Adds a zone as `add` does, which after its last change follows a POSIX TZ rule, such as
// "CET-1CEST,M3.5.0,M10.5.0/3". The rule has to give the offset that this change brings in, at its
// second. Empty text means no future.
pub fn Builder.add_with_future(
  edit self,
  name: Str,
  initial: Offset,
  changes: [Change],
  future: Str,
) fails InvalidZone | InvalidFuture {
  spec fits = future.is_empty()
    or (Schedule.read(future) returns schedule and schedule.agrees_with(initial, changes))

  claim succeeds == ((old self).can_add(name, changes) and fits)
  claim if fails { identical(self, old self) }
  claim @adds_only(old self, name)

  // The zone is the one that `add` would make, if it were given the future's changes too.
  claim if succeeds {
    added = if future.is_empty() { [] } else { Schedule.read(future).changes_after(changes) }
    every all: List<Change> {
      if all == changes + added { @has_zone(name, initial, all) }
    }
  }

  if future.is_empty() { return @add(name, initial, changes) }
  @check_can_add(name, changes)
  schedule = Schedule.read(future)
  if not schedule.agrees_with(initial, changes) { fail InvalidFuture.disagrees }

  var history = @numbered(initial, changes)
  spec listed = history.changes()
  history.tail = @tail_after(changes, schedule)
  proof joins(self, listed, changes, tail_changes(history.tail), schedule.changes_after(changes))
  prove @has_changes(history.changes(), changes + schedule.changes_after(changes))
  @insert(name, history)
}

fn Builder.check_can_add(self, name: Str, changes: [Change]) fails InvalidZone {
  claim succeeds == @can_add(name, changes)

  if @zone_histories.has(name) { fail :duplicate_name }
  for index, change in changes {
    if not (earliest_change <= change.at <= latest_change) { fail :out_of_range(index) }
    if index > 0 and change.at <= changes[index - 1].at { fail :out_of_order(index) }
  }
}

fn Builder.numbered(edit self, initial: Offset, changes: [Change]) -> History {
  claim @has_offset(result.initial, initial) and @has_changes(result.changes(), changes)
  claim result.tail is none and @extends(old self)

  var history = History { initial: @offset_number(initial), marks: [] }
  for change in changes {
    history.marks.push(Mark { at: change.at, offset: @offset_number(change.offset) })
  }

  history
}

spec fn tail_changes(tail: Tail?) -> [Entry] { tail?.changes() else [] }

proof fn joins(builder: Builder, marks: [Entry], listed: [Change], rest: [Entry], added: [Change]) {
  require builder.has_changes(marks, listed), builder.has_changes(rest, added)

  claim builder.has_changes(marks + rest, listed + added)
}

// Returns the changes that a schedule adds to the listed ones, if there are any.
fn Builder.tail_after(edit self, listed: [Change], schedule: Schedule) -> Tail? {
  claim @has_changes(tail_changes(result), schedule.changes_after(listed)) and @extends(old self)

  :seasonal(seasons) = schedule else return none
  last = try listed.last()
  (start, end) = (seasons.turns.first_after(last.at), seasons.turns.first_after(latest_change))
  if start >= end { return none }
  Tail {
    turns: seasons.turns,
    first_offset: @offset_number(seasons.first),
    second_offset: @offset_number(seasons.second),
    start,
    end,
  }
}

fn Builder.insert(edit self, name: Str, take history: History) {
  count = @histories.size
  @zone_histories[name] = @histories.get_or_insert(history, count)
}

fn Builder.offset_number(edit self, offset: Offset) -> Int {
  claim @has_offset(result, offset) and @extends(old self)

  abbreviation_count = @abbreviations.size
  abbreviation = @abbreviations.get_or_insert(offset.abbreviation, abbreviation_count)
  stored = StoredOffset { seconds: offset.seconds, label: 2 * abbreviation + Int(offset.is_dst) }
  count = @offsets.size
  @offsets.get_or_insert(stored, count)
}

// Returns the table of the zones that have been added. The same calls always give the same bytes.
// It reads each zone back first, so that a bug here is a panic and not a wrong clock on a device.
pub fn Builder.build(self) -> List<u8> {
  // The table opens, and has each zone's history exactly.
  claim Table.open(result) succeeds
  claim every name: Text {
    every initial: Offset {
      every changes: List<Change> {
        if @has_zone(name, initial, changes) {
          Table.open(result).zone(name) is some(zone) and zone.is_exactly(initial, changes)
        }
      }
    }
  } by {
    gives_back(self, Table.open(result), name, initial, changes)
  }

  // It lists just the names that were added, and finds just those, in any ASCII capitals.
  claim every name: Text {
    Table.open(result).names().has(name) == @zone_histories.has(name)
  }

  claim every name: Text {
    (Table.open(result).zone(name) is not none)
      == any added, _ in @zone_histories { added.equals_no_case_ascii(name) }
  } by {
    finds_just_stored_names(Table.open(result), name)
  }

  bytes = @write()
  if not @check_is_in(bytes) {
    panic("the table doesn't give back the histories that were added")
  }

  bytes
}

fn Builder.write(self) -> List<u8> {
  var out = copy signature.bytes
  texts.put(edit out, @abbreviations.keys())
  @put_names(edit out)

  var packer = Packer.new(), bounds: List<Int> = [0]
  for history, _ in @histories {
    packer.add(history)
    bounds.push(packer.rows.size)
  }

  seconds = @offsets.map((offset, _) => offset.seconds)
  columns.put(edit out, bounds)
  columns.put(edit out, @histories.map((history, _) => history.initial))
  columns.put(edit out, @histories.map((history, _) => history.least_by(offset => seconds[offset])))
  columns.put(
    edit out,
    @histories.map((history, _) => history.least_by(offset => -seconds[offset])),
  )
  columns.put(edit out, seconds)
  columns.put(edit out, @offsets.map((offset, _) => offset.label))
  packer.put(edit out)
  out.put_le32(crc.crc32(0, out))
  out
}

fn Builder.put_names(self, edit out: List<u8>) {
  var zones = @zone_histories.entry_list()
  zones.sort_with((a, b) => split_name(a.key) < split_name(b.key))

  var areas = List<Text>(), places = List<Text>(), bounds = List<Int>()
  for row, zone in zones {
    (area, place) = split_name(zone.key)
    if row == 0 or areas[areas.size - 1] != area {
      areas.push(area)
      bounds.push(row)
    }

    places.push(place)
  }

  texts.put(edit out, areas)
  texts.put(edit out, places)
  columns.put(edit out, bounds + [zones.size])
  columns.put(edit out, zones.map(zone => zone.value))
}
