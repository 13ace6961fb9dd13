// What's promised of days that were paired apart and then joined.
part of proved

// A day keeps its own active, paused and inferred time when it's joined to others. `before` and
// `after` stand for any number of days. This returns its figures alone, and then once it's joined.
pub fn total_joined(
  before: Pairing<Int>,
  log: [Line],
  after: Pairing<Int>,
  period: Period,
  policy: Policy,
  whole: Period,
  key: Int,
  window: Period,
) -> (Figures, Figures) {
  require before.spans.all(span => span.end.at <= period.from)
  require after.spans.all(span => period.to <= span.start.at)
  require whole.from <= period.from <= window.from and window.to <= period.to <= whole.to
  require window.length() == 1us
  claim have_same_time(result.0, result.1)

  day = pair_any_log(log, period, policy)
  var joined = copy before
  joined.append(day)
  joined.append(after)
  joined.sort()

  alone = spans.total(day, period, []).figures(key, window)
  together = spans.total(joined, whole, []).figures(key, window)
  proof pairing_gives_nested_runs(log, period, policy)
  prove adds_only_outside(day.spans, joined.spans, period)
  proof joined_day_keeps_time(
    day.spans, joined.spans, log, period, whole, key, alone, together, window,
  )
  (alone, together)
}

pub spec fn have_same_time(a: Figures, b: Figures) -> Bool {
  a.active == b.active
    and a.paused == b.paused
    and a.inferred_active == b.inferred_active
    and a.inferred_paused == b.inferred_paused
}
