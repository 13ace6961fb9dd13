// What pairing promises.
part of proved

// The promises that SPEC.md makes.
pub fn pair_any_log(log: [Line], period: Period, policy: Policy) -> Pairing<Int> {
  // Every event is used by exactly one span, or listed once as an anomaly.
  claim every index, line in log {
    result.uses(Event { index, at: line.at, role: line.role }) == 1
  }

  claim every span in result.spans { span.active_time() + span.paused_time() == span.length() }

  // An end is observed only if the log has a stop of that key at that time, and likewise a start.
  claim every span in result.spans {
    if span.end.is_observed() {
      log.has(Line { key: span.key, at: span.end.at, role: :stop })
    }
  }

  claim every span in result.spans {
    if span.start.is_observed() {
      log.has(Line { key: span.key, at: span.start.at, role: :start })
    }
  }

  pair_lines(log, period, policy)
}

pub data Job { host: Text, attempt: (Int, Int) }

// The harms that must never happen, worded without the terms of rules.stet, so that a slip in those
// would show here. The key is a record that holds a tuple, which has `pair` proved for one as well.
pub fn pair_harmlessly(log: [(Job, Moment, Role)], period: Period, policy: Policy) -> Pairing<Job> {
  // Unless spans nest, no moment of a key is counted twice.
  claim every j, later in result.spans {
    every earlier in result.spans[..j] {
      if policy.second_start != :nest and earlier.key == later.key {
        earlier.end.at <= later.start.at or later.end.at <= earlier.start.at
      }
    }
  }

  // The time from a pause to the span's next event is never called active.
  claim every span in result.spans {
    every i in 1..span.events.size {
      (pause, next) = (span.events[i - 1], span.events[i])
      if pause.role == :pause and pause.at < next.at {
        every stretch in span.active { stretch.to <= pause.at or next.at <= stretch.from }
      }
    }
  } by {
    pauses_are_not_active(span)
  }

  // A span that saw no pause or resume loses none of its time.
  claim every span in result.spans {
    if span.events.all(event => event.role is :start | :stop) {
      span.active_time() == span.length()
    }
  } by {
    needs_pause_to_be_paused(span)
  }

  // A stop is never thrown away while its key is running.
  claim every odd in result.anomalies {
    (job, at, role) = log[odd.event.index]
    every span in result.spans {
      not (role == :stop and span.key == job and span.start.at < at < span.end.at)
    }
  }

  // With an allowance, no stop in the period is thrown away at all.
  claim every odd in result.anomalies {
    (_, at, role) = log[odd.event.index]
    not (policy.orphaned_stop is :allowance(_) and role == :stop and period.from <= at <= period.to)
  }

  // Unless spans nest, a run isn't thrown away as unfinished if its key has a later span.
  claim every odd in result.anomalies {
    (job, at, _) = log[odd.event.index]
    every span in result.spans {
      if odd.reason == :never_stopped and policy.second_start != :nest and span.key == job {
        span.start.at <= at
      }
    }
  }

  // A start is never wasted on a span that times out at that very moment.
  claim every span in result.spans {
    every event in span.events {
      not (event.role == :start and span.end.basis == :timeout and event.at == span.end.at)
    }
  } by {
    starts_precede_timeout(span, result.spans, period, policy)
  }

  // A span never outlasts `max_length`.
  claim if policy.max_length is some(limit) {
    every span in result.spans { span.length() <= limit }
  }

  // A span never runs on for more than `max_silence` after the key's last line.
  claim if policy.max_silence is some(limit) {
    every span in result.spans {
      log.any(((job, at, _)) => job == span.key and at <= span.end.at and span.end.at - at <= limit)
    }
  }

  pairing = spans.pair(log, line => line.0, line => line.1, line => line.2, period, policy)
  prove every odd in pairing.anomalies {
    any its_log: List<Event> {
      rules.is_rightly_rejected(odd, log[odd.event.index].0, pairing.spans, its_log, period, policy)
    }
  }

  proof rejected_events_are_outside_spans(pairing, period, policy)
  proof spans_have_different_events(pairing)
  proof spans_end_soon_after_an_event(pairing.spans, period, policy)
  pairing
}
