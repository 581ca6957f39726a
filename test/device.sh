#!/bin/sh
# A separate program that's marked `must not panic` can open a table, find a zone and query it, and
# still be released. Only a real import shows that: this package's own proofs pass either way.
set -eu

package=$PWD
project=$(mktemp -d)
trap 'rm -rf "$project"' EXIT
cd "$project"
cp "$package/package.stet" .
mkdir -p src/any src/pack

cat > src/main.stet <<'END'
must not panic

import io
import local/packedzones { Table }

fn main() -> u8 {
  bytes = io.read_stdin()
  table = Table.open(bytes) catch problem {
    Console.print("{problem}")
    return 1
  }

  paris = table.zone("europe/paris") else return 2
  Console.print("{paris.to_local(1_814_400_000)}")
  Console.print(paris.offset_at(1_814_400_000).abbreviation)
  if paris.next_change(1_814_400_000) is some(change) {
    Console.print("{change.offset.abbreviation} at {change.at}")
  }

  if paris.to_universal(1_824_949_800) is :twice(earlier, later) {
    Console.print("{earlier} and {later}")
  }

  paris.each_instant(1_824_949_800, instant => Console.print("{instant}"))
  0
}
END

# Releasing this one proves the same for any bytes, name and time, and for every kind of answer.
cat > src/any/main.stet <<'END'
must not panic

import io
import local/packedzones { Table, Time }

fn main() -> u8 {
  [name, number] = Env.args() else return 2
  bytes = io.read_stdin()
  table = Table.open(bytes)
  zone = table.zone("{name}") else return 2
  any_time = number.to_int() else return 2
  Console.print(zone.offset_at(any_time).abbreviation)
  if zone.next_change(any_time) is some(change) { Console.print("{change.at}") }
  time = Time.of(any_time) else return 2
  Console.print("{zone.to_local(time)} {zone.to_universal(time)}")
  zone.each_instant(time, instant => Console.print("{instant}"))
  0
}
END

# The table is built elsewhere, by a program that has no mark.
cat > src/pack/main.stet <<'END'
import io
import local/packedzones { Builder, Change, Offset }

fn main() {
  winter = Offset { seconds: 3600, abbreviation: "CET" }
  summer = Offset { seconds: 7200, is_dst: true, abbreviation: "CEST" }
  var builder = Builder.new()
  builder.add("Europe/Paris", winter, [
    Change { at: 1_806_195_600, offset: summer },
    Change { at: 1_824_944_400, offset: winter },
  ])

  io.write_stdout(builder.build())
}
END

stet add "$package" local/packedzones
stet build src/pack/main.stet --dev -o pack
./pack > table
stet release src/any/main.stet -o any
stet release src/main.stet -o device

./device < table > answers
diff - answers <<'END'
1814407200
CEST
CET at 1824944400
1824942600 and 1824946200
1824942600
1824946200
END

status=0
head -c $(($(wc -c < table) - 1)) table | ./device > answers || status=$?
test "$status" = 1
echo "the table of time zones is damaged or incomplete" | diff - answers
