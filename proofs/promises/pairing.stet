// Why the harms in promises/pairing.stet can't happen.
part of proved

proof fn rejected_events_are_outside_spans(pairing: Pairing<Job>, period: Period, policy: Policy) {
  claim every odd in pairing.anomalies {
    every span in pairing.spans {
      every its_log: List<Event> {
        if rules.is_rightly_rejected(odd, span.key, pairing.spans, its_log, period, policy)
            and odd.reason is :not_started | :never_stopped {
          not (span.start.at < odd.event.at < span.end.at)
        }
      }
    }
  }
}

proof fn spans_end_soon_after_an_event(all: [Span<Job>], period: Period, policy: Policy) {
  require rules.are_well_timed(all, period, policy)
  claim every span in all {
    any other in all {
      other.key == span.key and any event in other.events {
        event.at <= span.end.at and policy.allows_silence(event.at, span.end.at)
      }
    }
  }
}

proof fn spans_have_different_events(pairing: Pairing<Job>) {
  require every span in pairing.spans { pairing.uses(span.events[0]) == 1 }
  claim every j, later in pairing.spans {
    every i in 0..j { pairing.spans[i].events != later.events }
  }
}

proof fn pauses_are_not_active(span: Span<Job>) {
  require are_in_sequence(span.events)
  claim every i in 1..span.events.size {
    every stretch in span.active {
      (pause, next) = (span.events[i - 1], span.events[i])
      not (pause.role == :pause and max(stretch.from, pause.at) < min(stretch.to, next.at))
    }
  } by {
    now = max(stretch.from, span.events[i - 1].at)
    prove covering(span.active, now) > 0
  }
}

proof fn starts_precede_timeout(span: Span<Job>, all: [Span<Job>], period: Period, policy: Policy) {
  require rules.fits_policy(span, period, policy), rules.is_well_timed(span, all, period, policy)
  require any kept in all { identical(kept, span) }
  claim every event in span.events {
    event.role != :start or span.end.basis != :timeout or event.at < span.end.at
  }
}

proof fn needs_pause_to_be_paused(span: Span<Job>) {
  claim if span.events.all(event => event.role is :start | :stop) { span.paused.is_empty() }
}
