// Lemmas that carry what holds for one cycle of the calendar over to every year.
part of turns

proof fn stay_in_order(turns: Turns, turn: Turn, later: Turn) {
  require turn < later, every early in 0..2 * cycle_years { turns.at(early) < turns.at(early + 1) }
  decreases later - turn

  claim turns.at(turn) < turns.at(later)

  gap_repeats(turns, turn)
  if turn + 1 < later { stay_in_order(turns, turn + 1, later) }
}

proof fn keep_meeting(turns: Turns, year: Year) {
  require year < 1 << 31, every early in 0..cycle_years { turns.meet_in(early) }

  claim turns.meet_in(year)

  (cycles, early) = (year.floor_div(cycle_years), year.floor_mod(cycle_years))
  repeats(turns.second, early, year, cycles)
  repeats(turns.first, early + 1, year + 1, cycles)
}

proof fn gap_repeats(turns: Turns, turn: Turn) {
  require turn < 1 << 32

  spec early = turn.floor_mod(2 * cycle_years)

  claim turns.at(turn + 1) - turns.at(turn) == turns.at(early + 1) - turns.at(early)

  cycles = turn.floor_div(2 * cycle_years)
  repeats(turns.yearly(turn), early.floor_div(2), turn.floor_div(2), cycles)
  repeats(turns.yearly(turn + 1), (early + 1).floor_div(2), (turn + 1).floor_div(2), cycles)
}

proof fn repeats(time: Yearly, year: Year, other: Year, cycles: Int) {
  require other == year + cycles * cycle_years
  decreases cycles.abs()

  claim time.in_year(other) == time.in_year(year) + cycles * cycle_years * mean_year

  // Going one cycle at a time keeps this quick for a program that imports it, and proves it again.
  if cycles > 0 {
    repeats(time, year, other - cycle_years, cycles - 1)
    yearly.repeats_each_cycle(time, other - cycle_years, other)
  } else if cycles < 0 {
    repeats(time, year, other + cycle_years, cycles + 1)
    yearly.repeats_each_cycle(time, other, other + cycle_years)
  }
}
