// What the totals promise.
part of proved

// Each moment counts once, for any key and in any window.
pub proof fn time_adds_up(all: Totals<Int>, key: Int, window: Period) {
  spec got = all.figures(key, window)
  claim got.active + got.paused + got.idle + got.unobserved == window.length()
  claim min(got.active, got.paused) >= 0s and min(got.idle, got.unobserved) >= 0s
}

// Cutting a window in two changes no total.
pub proof fn cut_changes_nothing(all: Totals<Int>, key: Int, first: Period, second: Period) {
  require first.to == second.from
  claim all.figures(key, Period { from: first.from, to: second.to })
    .is_sum_of(all.figures(key, first), all.figures(key, second))
}

// The rule for totals speaks of a key's innermost span, and there always is one if any is open.
pub proof fn one_span_decides(log: [Line], period: Period, policy: Policy, key: Int, now: Moment) {
  spec own = spans_of(pair_any_log(log, period, policy).spans, key)
  claim if any span in own { is_open_at(span, now) } {
    any span in own { is_innermost(span, own, now) }
  } by {
    pairing_gives_nested_runs(log, period, policy)
    deepest_is_innermost(own, now)
  }
}

// A guess is never reported as fact. This is worded without the terms of moments.stet. The window
// is one microsecond long, and any other is the sum of such windows.
pub fn total_harmlessly(
  log: [Line],
  period: Period,
  policy: Policy,
  windows: [Period],
  key: Int,
  window: Period,
) -> Figures {
  require window.length() == 1us

  spec now = window.from
  spec all = pair_any_log(log, period, policy).spans

  // Time is only observed between two of the key's lines.
  claim if has_observed_time(result) {
    (any line in log { line.key == key and line.at <= now })
      and any line in log { line.key == key and now < line.at }
  }

  // Nothing is observed between a key's last event and an end that follows it.
  claim every span in all {
    if span.key == key and span.start.at <= now < span.end.at and has_observed_time(result) {
      any other in all {
        other.key == key and any event in other.events { now < event.at <= span.end.at }
      }
    }
  }

  // Unless spans nest, a span's time is only observed between two of its own events.
  claim every span in all {
    if span.key == key
        and span.start.at <= now < span.end.at
        and has_observed_time(result)
        and policy.second_start != :nest {
      span.events[0].at <= now < span.events[span.events.size - 1].at
    }
  }

  // Even if spans nest, all the time that an allowance adds is counted, and as inferred.
  claim every span in all {
    if span.key == key
        and span.start.basis == :assumed
        and span.start.at <= now < span.events[0].at {
      result.inferred_active + result.inferred_paused == 1us and not has_observed_time(result)
    }
  }

  // An end is only observed where the log has a stop.
  claim if result.observed_ends > 0 {
    any line in log {
      line.key == key and line.role == :stop and window.from <= line.at <= window.to
    }
  }

  pairing = pair_any_log(log, period, policy)
  got = spans.total(pairing, period, windows).figures(key, window)
  proof pairing_gives_nested_runs(log, period, policy)
  proof observed_end_has_stop(pairing.spans, log, period, key, got, window)
  proof observed_time_is_shown(pairing.spans, log, period, key, got, window)
  proof lost_start_is_inferred(pairing.spans, log, period, key, got, window)
  got
}

pub spec fn has_observed_time(figures: Figures) -> Bool {
  figures.active > figures.inferred_active or figures.paused > figures.inferred_paused
}
