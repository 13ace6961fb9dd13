// What a track has to keep true from one event to the next, for its result to follow the rules.
//
// These aren't claims on the type, since each program that imports the package has to prove those
// again when it's released.
part of track

spec fn Track.is_sound(self) -> Bool {
  @has_sound_result()
    and @is_well_nested()
    and @knows_last_used()
    and @has_not_been_silent()
    and @has_placed_events()
}

spec fn Track.has_sound_result(self) -> Bool {
  rules.overlap_only_by_nesting(@done.spans, @policy)
    and @has_each_restart()
    and (every odd in @done.anomalies {
      rules.is_rightly_rejected(odd, @key, @done.spans, @log, @period, @policy)
        and every later in @done.anomalies { rules.are_consistent(odd, later) }
    })
    and (every span in @done.spans { rules.is_well_timed(span, @done.spans, @period, @policy) })
    and every span in @done.spans { are_in_sequence(span.events) }
}

spec fn Track.has_each_restart(self) -> Bool {
  every span in @done.spans {
    if span.end.basis == :restart {
      any start in @log { rules.is_restarted_by(span, start) }
    }
  }
}

// Each open span began inside those around it, and each finished one is before it or inside it.
spec fn Track.is_well_nested(self) -> Bool {
  every depth, open in @open {
    are_in_sequence(open.events)
      and (every outer in 0..depth { @open[outer].start.at <= open.start.at })
      and every span in @done.spans {
        is_over_by(span.end, open.start.at)
          or (@policy.second_start == :nest
            and span.end.is_observed()
            and span.depth > depth
            and open.start.at <= span.start.at
            and span.end.at <= @last_used)
      }
  }
}

// `last_used` is the time of an event, which is in the innermost open span or in a finished one.
spec fn Track.knows_last_used(self) -> Bool {
  (every span in @done.spans {
    every event in span.events { event.at <= @last_used }
  })
    and if @open.last() is some(innermost) {
      rules.has_event_at(innermost.events, @last_used)
        or any span in @done.spans { rules.has_event_at(span.events, @last_used) }
    } else {
      not @done.spans.is_empty() or @last_used == @period.from
    }
}

// Each open span has kept to `max_silence` so far, by events that will be in the result if it is.
spec fn Track.has_not_been_silent(self) -> Bool {
  every depth, open in @open {
    every now: Moment {
      if open.start.at < now <= @last_used and not @policy.allows_silence(open.start.at, now) {
        (any inner in depth..@open.size {
          rules.has_recent_event(@open[inner].events, now, @policy)
        }) or any span in @done.spans { rules.has_recent_event(span.events, now, @policy) }
      }
    }
  }
}

// The innermost of the open spans have been ended at `end`, and nothing else has changed.
spec fn Track.has_ended_spans(self, before: Track<K>, end: Boundary) -> Bool {
  identical(self, Track { ..before, open: @open, done: @done })
    and @open.size <= before.open.size
    and identical(@open, before.open[..@open.size])
    and @done.anomalies == before.done.anomalies
    and (every span in before.done.spans {
      any kept in @done.spans { identical(kept, span) }
    })
    and (every span in @done.spans {
      (any was in before.done.spans { identical(was, span) }) or is_end_of(span, before.open, end)
    })
    and every depth in @open.size..before.open.size {
      any span in @done.spans { span.depth == depth and is_end_of(span, before.open, end) }
    }
}

spec fn is_end_of<K: Owned>(span: Span<K>, open: [OpenSpan], end: Boundary) -> Bool {
  span.depth < open.size
    and span.start == open[span.depth].start
    and span.events == open[span.depth].events
    and span.end == end
}

// An event at `now` is too late for a span that has this end. A timeout still takes one at its very
// moment, and a span that was open at the period's end takes any.
spec fn is_over_by(end: Boundary, now: Moment) -> Bool {
  match end.basis {
    :observed | :restart => end.at <= now
    :timeout => end.at < now
    :period_edge | :last_event => false
  }
}

// All that the track has recorded comes before this event.
spec fn Track.is_before(self, next: Event) -> Bool {
  (every span in @open {
    every event in span.events { event.precedes(next) }
  })
    and (every odd in @done.anomalies { odd.event.precedes(next) })
    and every span in @done.spans {
      rules.had_ended(span, next, @log)
        and is_over_by(span.end, next.at)
        and every event in span.events { event.precedes(next) }
    }
}

// If the track was ready for the event that it has taken, it's now ready for any later one.
spec fn Track.stays_sound(self, before: Track<K>, taken: Event) -> Bool {
  if before.is_sound() and before.is_before(taken) and before.log.has(taken) {
    @is_sound() and every later: Event {
      if taken.precedes(later) { @is_before(later) }
    }
  } else {
    true
  }
}

// The open spans will be over by the time of `next`, if they're given this end.
spec fn Track.ends_before(self, end: Boundary, next: Event) -> Bool {
  end.basis != :observed
    and is_over_by(end, next.at)
    and (end.basis != :restart or (next.role == :start and next.at == end.at and @log.has(next)))
}

// The log and the policy give a reason for the open spans to end here.
spec fn Track.may_end(self, end: Boundary) -> Bool {
  @open.is_empty()
    or (@last_used <= end.at and @policy.allows_silence(@last_used, end.at) and match end.basis {
      :observed => false
      :restart => any start in @log {
        start.role == :start and start.at == end.at and @is_before(start)
      }
      :timeout => @policy.max_length == end.at - @open[0].start.at
        or @policy.max_silence == end.at - @last_used
      :period_edge | :last_event => @policy.is_running_at(@open[0].start.at, @last_used, @period.to)
        and end.at == if end.basis == :last_event { @last_used } else { @period.to }
    })
}

proof fn ending_keeps_sound<K: Key + Copy + Owned>(
  before: Track<K>,
  after: Track<K>,
  end: Boundary,
) {
  require after.open.is_empty() and after.has_ended_spans(before, end)
  claim if before.is_sound() and before.may_end(end) { after.is_sound() }

  if before.is_sound() and before.may_end(end) {
    unfold before.is_sound()
    prove every span in before.done.spans {
      rules.is_well_timed(span, after.done.spans, after.period, after.policy)
    } by {
      rules.timing_is_kept(span, before.done.spans, after.done.spans, after.period, after.policy)
    }

    prove every span in after.done.spans {
      if is_end_of(span, before.open, end) {
        rules.keeps_to_max_silence(span, after.done.spans, after.policy)
      }
    }

    if not before.open.is_empty() {
      prove rules.is_last_heard(after.key, after.done.spans, before.last_used, end.at)
      prove rules.is_last_heard(after.key, after.done.spans, before.last_used, after.period.to)
    }

    prove every span in after.done.spans {
      if is_end_of(span, before.open, end) {
        rules.has_explained_end(span, after.done.spans, after.period, after.policy)
      }
    }

    prove every span in after.done.spans {
      rules.is_well_timed(span, after.done.spans, after.period, after.policy)
    }

    prove after.has_sound_result()
  }
}

// The events that were rejected stay outside the open spans, and those that the open spans have
// stay outside the finished ones.
spec fn Track.has_placed_events(self) -> Bool {
  (every odd in @done.anomalies { odd.reason != :never_stopped }) and every depth, open in @open {
    (every odd in @done.anomalies {
      odd.reason != :not_started or not rules.had_begun(open.start, open.events, odd.event)
    })
      and every event in open.events {
        (every span in @done.spans { not rules.was_open_for(span, event, @log) })
          and every inner in depth + 1..@open.size {
            not rules.had_begun(@open[inner].start, @open[inner].events, event)
          }
      }
  }
}

// The events of some open spans have been rejected, and nothing else has changed.
spec fn Track.has_dropped_spans(self, before: Track<K>) -> Bool {
  identical(self, Track { ..before, open: @open, done: @done })
    and identical(@done.spans, before.done.spans)
    and every odd in @done.anomalies {
      before.done.anomalies.has(odd)
        or (odd.reason == :never_stopped and any open in before.open { open.events.has(odd.event) })
    }
}

proof fn dropping_keeps_sound<K: Key + Copy + Owned>(before: Track<K>, after: Track<K>) {
  require after.has_dropped_spans(before)
  claim if before.is_sound() { after.has_sound_result() }
}
