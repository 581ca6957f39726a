// Lemmas that tie a run's changes to its clauses and the calendar.
//
// This package's own proofs pass without the steps that are marked "for importers". But a program
// that imports it proves these lemmas again, and without them its release can be slow or run out of
// search. `stet prove --prune` keeps only a step that has a comment of its own, so each has one.
part of rules

// Changes that are in order for a run's first cycle of the calendar are in order for good.
proof fn stays_in_order(rules: Rules, run: Run, start: Value, index: Int) {
  require rules.can_read(run, start), 1 <= index < run.count
  require rules.are_apart(run, start, cycle_years, 0)
  decreases index

  claim rules.change(run, start, index - 1).at < rules.change(run, start, index).at

  if index > cycle_years * run.per_year {
    stays_in_order(rules, run, start, index - cycle_years * run.per_year)
    repeats_each_cycle(rules, run, start, index - 1)
  }
}

// Two changes that are far apart in a run's first year can't drift past each other in a later one.
proof fn stays_apart(rules: Rules, run: Run, start: Value, index: Int) {
  require rules.can_read(run, start), 1 <= index < run.count
  require rules.are_apart(run, start, 1, 2 * max_drift)

  claim rules.change(run, start, index - 1).at < rules.change(run, start, index).at

  // Each of the two has drifted by at most half of the gap that they had in the first year.
  (years, slot) = ((index - 1) / run.per_year, (index - 1) % run.per_year)

  // For importers.
  prove rules.change(run, start, slot).at + 2 * max_drift < rules.change(run, start, slot + 1).at
  drifts_little(rules, run, start, 0, years, slot)
  if slot + 1 < run.per_year {
    drifts_little(rules, run, start, 0, years, slot + 1)
  } else {
    drifts_little(rules, run, start, 1, years + 1, 0)
  }
}

// A clause's changes in two years of a run are nearly a whole number of mean years apart.
proof fn drifts_little(rules: Rules, run: Run, start: Value, early: Int, late: Int, slot: Int) {
  require rules.can_read(run, start), 0 <= early <= late, 0 <= slot < run.per_year
  require late * run.per_year + slot < run.count

  spec gap = rules.change(run, start, late * run.per_year + slot).at
    - rules.change(run, start, early * run.per_year + slot).at

  claim -max_drift <= gap - (late - early) * mean_year <= max_drift

  // For importers: both are the same yearly time, whose drift is bounded in each direction.
  is_clause(rules, run, start, early, slot)
  is_clause(rules, run, start, late, slot)
  (time, first) = (Yearly.from_code(rules.times.value(run.row + slot)), yearly.year_near(start))
  yearly.drift_is_bounded(time, first + early, first + late)  // For importers.
  yearly.drift_is_bounded(time, first + late, first + early)  // For importers.
}

proof fn repeats_each_cycle(rules: Rules, run: Run, start: Value, index: Int) {
  require rules.can_read(run, start), cycle_years * run.per_year <= index < run.count

  spec earlier = index - cycle_years * run.per_year

  claim rules.change(run, start, index).at
    == rules.change(run, start, earlier).at + cycle_years * mean_year

  (years, slot) = (index / run.per_year, index % run.per_year)
  year = yearly.year_near(start) + years
  is_clause(rules, run, start, years - cycle_years, slot)
  yearly.repeats_each_cycle(
    Yearly.from_code(rules.times.value(run.row + slot)),
    year - cycle_years,
    year,
  )
}

// Which change a clause makes, some years into a run.
proof fn is_clause(rules: Rules, run: Run, start: Value, years: Int, slot: Int) {
  spec index = years * run.per_year + slot

  require rules.can_read(run, start), 0 <= years, 0 <= slot < run.per_year, index < run.count

  spec year = yearly.year_near(start) + years

  claim year <= 1 << 31
  claim rules.change(run, start, index).at == rules.clause_time(run.row + slot, year)
  claim rules.change(run, start, index).offset == rules.offsets.value(run.row + slot)
}

// The year that a lookup skips to starts no later than the time that it's looking for.
proof fn skips_no_change(rules: Rules, run: Run, start: Value, time: Int, years: Int) {
  require rules.is_sound(run, start), start <= time, 0 <= years, years * run.per_year < run.count
  require years == 0 or start + years * mean_year + max_drift <= time

  spec change = rules.change(run, start, years * run.per_year)

  claim change.at <= time and change.offset == rules.offsets.value(run.row)

  first = yearly.year_near(start)

  // For importers: that change is the first clause again, which can't have drifted past the time.
  yearly.drift_is_bounded(Yearly.from_code(rules.times.value(run.row)), first, first + years)
}

// A run whose two clauses are a tail's first turns makes each later turn too.
proof fn makes_turn(rules: Rules, run: Run, start: Value, tail: Tail, first: Turn, index: Int) {
  spec (year, slot) = (yearly.year_near(start), index % 2)

  require rules.can_read(run, start), run.per_year == 2
  require 0 <= index < run.count, first + run.count == tail.end
  require rules.matches_turn(run.row + slot, year, tail, first + slot)

  claim rules.change(run, start, index) == tail.change(first + index)

  is_clause(rules, run, start, index / 2, slot)

  // For importers: the turn has the same yearly time as the clause's first turn.
  prove tail.turns.yearly(first + index) == tail.turns.yearly(first + slot)

  // For importers: it's as many years on.
  prove (first + index).floor_div(2) == (first + slot).floor_div(2) + index / 2
}
