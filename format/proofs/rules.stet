// Lemmas that tie a run's changes to its clauses and the calendar.
part of rules

// Changes that are in order for a run's first cycle of the calendar are in order for good.
proof fn stays_in_order(rules: Rules, run: Run, start: Value, index: Int) {
  require rules.can_read(run, start), 1 <= index < run.count
  require every early in 1..min(run.count, cycle_years * run.per_year + 1) {
    rules.change(run, start, early - 1).at < rules.change(run, start, early).at
  }

  decreases index

  claim rules.change(run, start, index - 1).at < rules.change(run, start, index).at

  if index > cycle_years * run.per_year {
    stays_in_order(rules, run, start, index - cycle_years * run.per_year)
    repeats_each_cycle(rules, run, start, index - 1)
  }
}

proof fn repeats_each_cycle(rules: Rules, run: Run, start: Value, index: Int) {
  require rules.can_read(run, start), cycle_years * run.per_year <= index < run.count

  spec earlier = index - cycle_years * run.per_year

  claim rules.change(run, start, index).at
    == rules.change(run, start, earlier).at + cycle_years * mean_year

  (years, slot) = (index / run.per_year, index % run.per_year)
  year = yearly.year_near(start) + years
  is_clause(rules, run, start, years - cycle_years, slot)
  yearly.repeats_each_cycle(
    Yearly.from_code(rules.times.value(run.row + slot)),
    year - cycle_years,
    year,
  )
}

// Which change a clause makes, some years into a run.
proof fn is_clause(rules: Rules, run: Run, start: Value, years: Int, slot: Int) {
  spec index = years * run.per_year + slot

  require rules.can_read(run, start), 0 <= years, 0 <= slot < run.per_year, index < run.count

  spec year = yearly.year_near(start) + years

  claim year <= 1 << 31
  claim rules.change(run, start, index).at == rules.clause_time(run.row + slot, year)
  claim rules.change(run, start, index).offset == rules.offsets.value(run.row + slot)
}

// The year that a lookup skips to starts no later than the time that it's looking for.
proof fn skips_no_change(rules: Rules, run: Run, start: Value, time: Int, years: Int) {
  require rules.is_sound(run, start), start <= time, 0 <= years, years * run.per_year < run.count
  require years == 0 or start + years * mean_year + max_drift <= time

  spec change = rules.change(run, start, years * run.per_year)

  claim change.at <= time and change.offset == rules.offsets.value(run.row)

  // That change is the run's first clause again, which can't have drifted past the time.
  first = yearly.year_near(start)
  yearly.drift_is_bounded(Yearly.from_code(rules.times.value(run.row)), first, first + years)
}
