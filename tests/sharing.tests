// Zones that have parts of their histories in common.
import packedzones { Change, Offset }
import random
import ./model { Plain, expect_agreement, packed }
import ./regular

// Changes between two offsets, on dates that follow no rule.
fn erratic(seed: Int, count: Int) -> Plain {
  var rng = random.new(seed), changes = List<Change>(), at = 0
  for index in 0..count {
    at += 3600 * rng.between(2000, 6000)
    changes.push(Change { at, offset: Offset { seconds: i32(3600 * (1 - index % 2)) } })
  }

  Plain { initial: Offset { seconds: 0 }, changes }
}

// The same changes by the local clock, some hours to the east.
fn moved_east(plain: Plain, hours: Int) -> Plain {
  shift = i32(3600 * hours)
  Plain {
    initial: Offset { ..plain.initial, seconds: plain.initial.seconds + shift },
    changes: plain.changes.map(change => Change {
      at: change.at - shift,
      offset: Offset { ..change.offset, seconds: change.offset.seconds + shift },
    }),
  }
}

// How many more bytes a table takes with the second zone than without it.
fn cost_of(second: Plain, first: Plain) -> Int {
  packed([first, second]).size - packed([first]).size
}

test "a zone with the same history costs little more than its name" {
  expect cost_of(erratic(1, 320), erratic(1, 320)) <= "zone 1".size + 2
}

test "a zone that has part of another's history, at other offsets, shares its steps" {
  var neighbor = moved_east(erratic(1, 320), 5)
  neighbor.changes.remove_range(0, 45)
  neighbor.changes[100].at += 1
  expect_agreement([erratic(1, 320), neighbor])
  expect cost_of(neighbor, erratic(1, 320)) < 140
  expect cost_of(erratic(2, 275), erratic(1, 320)) > 550
}

test "a zone that repeats itself shares its own steps" {
  changes = List.filled_by(3200, i => Change { at: 7 * i, offset: Offset { seconds: i32(i % 2) } })
  expect packed([Plain { initial: Offset { seconds: 1 }, changes }]).size < 600
}

test "zones that are nearly alike each keep their own history" (seed: u64) {
  var rng = random.new(seed)
  original = if rng.chance(0.5) {
    regular.any_history(edit rng)
  } else {
    erratic(rng.below(99), 70)
  }

  var zones = [original] + List.filled_by(2, _ => moved_east(original, rng.below(2)))
  for edit plain in zones {
    if plain.changes.size < 2 { continue }
    index = rng.between(1, plain.changes.size - 1)
    match rng.below(4) {
      0 => plain.changes.remove_range(rng.below(index), index)
      1 => plain.changes[index].at = plain.changes[index - 1].at + 1
      2 => plain.changes[index].offset.abbreviation = "odd"
      else => plain.changes.truncate(index)
    }
  }

  expect_agreement(zones)
}
