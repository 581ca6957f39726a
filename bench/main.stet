// Times the queries on the real zones, beside a binary search of the unpacked changes. With
// --futures, the table has the zones' futures too.
import packedzones { Table }
import random
import tzdata
import extra/timing
import ../demo/world

const start_of_2027 = 1_798_761_600

// There are enough that the processor can't learn their branches.
const query_count = 50_000

data Query { zone: Int, time: Int }

// `seconds` starts with the offset before the first change.
data Unpacked { times: List<Int>, seconds: List<i32> }

fn unpacked(name: Str) -> Unpacked {
  source = world.load(name)
  changes = world.list_changes(source, world.start_of_2038)
  initial = i32(source.offset_at(Moment.from_seconds(-(1 << 33))).seconds)
  Unpacked {
    times: changes.map(change => change.0),
    seconds: [initial] + changes.map(change => i32(change.1.seconds)),
  }
}

fn Unpacked.to_local(self, universal: Int) -> Int {
  universal + @seconds[@times.partition_point(time => time <= universal)]
}

fn queries(zone_count: Int, start: Int, end: Int) -> timing.Inputs<Query> {
  var rng = random.new(1)
  timing.inputs(List.filled_by(query_count, _ => Query {
    zone: rng.below(zone_count),
    time: rng.between(start, end),
  }))
}

fn main() {
  names = tzdata.names()
  var files = world.read_all(:fat)
  if not Env.args().any(arg => arg == "--futures") {
    for edit file in files { file.future = "" }
  }

  bytes = world.pack(files)
  table = Table.open(bytes)
  zones = names.map(name => table.zone(name) else panic("{name} is missing"))
  plain = names.map(name => unpacked(name))
  change_count = plain.sum(zone => zone.times.size)
  Console.print("{names.size} zones with {change_count} changes take {bytes.size} bytes.")

  periods = [
    ("1900-2037", queries(names.size, -2_208_988_800, world.start_of_2038)),
    ("2027", queries(names.size, start_of_2027, start_of_2027 + 365 * 86_400)),
    ("after 2037", queries(names.size, world.start_of_2038, packedzones.latest_change)),
  ]

  name_inputs = timing.inputs(names)
  small_inputs = timing.inputs(names.map(name => name.lower_ascii()))
  missing_inputs = timing.inputs(names.map(name => "{name[..name.size - 1]}?"))
  table_inputs = timing.inputs([bytes])
  report = timing.run((edit bench) => {
    for (years, inputs) in periods {
      bench.time("unpacked, {years}", inputs, query => plain[query.zone].to_local(query.time))
      bench.time("to_local, {years}", inputs, query => zones[query.zone].to_local(query.time))
      bench.time(
        "to_universal, {years}",
        inputs,
        query => zones[query.zone].to_universal(query.time),
      )
      bench.time(
        "next_change, {years}",
        inputs,
        query => zones[query.zone].next_change(query.time)?.at,
      )
    }

    bench.time("zone", name_inputs, name => table.zone(name) is none)
    bench.time("zone, small letters", small_inputs, name => table.zone(name) is none)
    bench.time("zone, missing", missing_inputs, name => table.zone(name) is none)
    bench.time("open", table_inputs, input => Table.open(input).zone("UTC") is none)
  })

  Console.print(report.text())
}
