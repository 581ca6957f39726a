// Invented histories that follow no rule.
import packedzones { Change, Offset, earliest_change, latest_change }
import random
import ./model { Plain, expect_agreement }

const names: [Str; 3] = ["", "A", "é"]

// With so few offsets, changes often go back to an earlier one, or keep the same.
fn any_history(edit rng: random.Rng, scale: Int) -> Plain {
  offsets = List.filled_by(rng.between(1, 5), _ => Offset {
    seconds: i32(rng.between(-6, 6) * scale),
    is_dst: rng.chance(0.5),
    abbreviation: names[rng.below(3)],
  })

  var changes = List<Change>(), at = rng.between(-1000, 1000) * scale
  for _ in 0..rng.below(80) {
    at += if rng.chance(0.1) { rng.between(1, 1 << 40) } else { rng.between(1, 9) * scale }
    changes.push(Change { at, offset: offsets[rng.below(offsets.size)] })
  }

  Plain { initial: offsets[0], changes }
}

test "irregular histories agree with a plain list" (seed: u64) {
  var rng = random.new(seed)
  expect_agreement([1, 1800, 300_000_000].map(scale => any_history(edit rng, scale)))
}

test "the widest times and offsets" {
  east = Offset { seconds: i32.max_value() }
  west = Offset { seconds: i32.min_value() }
  first = Change { at: earliest_change, offset: west }
  last = Change { at: latest_change, offset: east }
  expect_agreement([
    Plain { initial: east, changes: [first, last] },
    Plain { initial: east, changes: [first] },
    Plain { initial: west, changes: [last] },
  ])
}

test "more offsets than one byte can number" {
  changes = List.filled_by(300, i => Change { at: 5000 * i, offset: Offset { seconds: i32(i) } })
  expect_agreement([Plain { initial: Offset { seconds: -1 }, changes }])
}
