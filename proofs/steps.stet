// The ways that a track can change, each with a lemma that it stays sound.
//
// Three of these lemmas prove `is_sound` one part at a time, since nine short searches are much
// quicker than one long one. An importer repeats them for its own key, and can't release if one
// runs out. The steps can't move to a shared lemma, because each proves its part from the facts of
// its own change.
part of track

// The event has been rejected, for a reason that was true.
spec fn Track.has_rejected(self, before: Track<K>, taken: Event) -> Bool {
  identical(self, Track { ..before, done: @done })
    and identical(@done.spans, before.done.spans)
    and @done.anomalies.last() is some(odd)
    and odd.event == taken
    and @done.anomalies == before.done.anomalies + [odd]
    and match odd.reason {
      :outside_period => true
      :not_started => @open.is_empty() and not before.may_presume(taken)
      :already_paused | :not_paused => before.is_in_time(taken.at)
        and @open.last() is some(innermost)
        and innermost.is_paused == (odd.reason == :already_paused)
      :never_stopped => false
    }
}

spec fn Track.may_presume(self, first: Event) -> Bool {
  @policy.orphaned_stop == :from_period_start
    and @open.is_empty()
    and @done.spans.is_empty()
    and @policy.allows_length(@period.from, first.at)
    and @policy.allows_silence(@last_used, first.at)
}

// A span that has no start of its own may begin here.
spec fn Track.may_infer(self, start: Boundary, first: Event) -> Bool {
  if start.basis == :assumed {
    @open.is_empty() and @lost_start(first.at) == start
  } else {
    @may_presume(first)
  }
}

proof fn rejecting_keeps_sound<K: Key + Copy + Owned>(
  before: Track<K>,
  after: Track<K>,
  taken: Event,
) {
  about after.stays_sound(before, taken)

  require after.has_rejected(before, taken)

  claim after.stays_sound(before, taken)

  unfold after.stays_sound(before, taken)
  if before.is_sound() and before.is_before(taken) and before.log.has(taken) {
    unfold before.is_sound()

    // One part at a time, for the reason at the top of this file.
    prove after.has_sound_result()
    prove after.is_well_nested()
    prove after.knows_last_end()
    prove after.has_explained_starts()
    prove after.knows_last_used()
    prove after.has_not_been_silent()
    prove after.has_placed_events()
    prove after.has_used_innermost()
    prove after.has_placed_doubles()
    prove after.is_sound()
  }
}

// The event is the first of a new innermost span.
spec fn Track.has_opened(self, before: Track<K>, taken: Event) -> Bool {
  identical(self, Track { ..before, open: @open, last_used: taken.at })
    and before.is_in_time(taken.at)
    and @open.last() is some(innermost)
    and identical(@open, before.open + [innermost])
    and innermost.events == [taken]
    and (innermost.start.is_observed() or before.may_infer(innermost.start, taken))
}

proof fn opening_keeps_sound<K: Key + Copy + Owned>(
  before: Track<K>,
  after: Track<K>,
  taken: Event,
) {
  about after.stays_sound(before, taken)

  require after.has_opened(before, taken)

  claim after.stays_sound(before, taken)

  unfold after.stays_sound(before, taken)
  if before.is_sound() and before.is_before(taken) and before.log.has(taken) {
    unfold before.is_sound()

    // One part at a time, for the reason at the top of this file.
    prove after.has_sound_result()
    prove after.is_well_nested()
    prove after.knows_last_end()
    prove after.has_explained_starts()
    prove after.knows_last_used()
    prove after.has_not_been_silent()
    prove after.has_placed_events()
    prove after.has_used_innermost()
    prove after.has_placed_doubles()
    prove after.is_sound()
  }
}

// The innermost span has used the event, and is still open.
spec fn Track.has_extended(self, before: Track<K>, taken: Event) -> Bool {
  identical(self, Track { ..before, open: @open, last_used: taken.at })
    and before.is_in_time(taken.at)
    and before.open.last() is some(was)
    and @open.last() is some(innermost)
    and identical(@open, before.open[..before.open.size - 1] + [innermost])
    and innermost.start == was.start
    and innermost.events == was.events + [taken]
}

proof fn extending_keeps_sound<K: Key + Copy + Owned>(
  before: Track<K>,
  after: Track<K>,
  taken: Event,
) {
  about after.stays_sound(before, taken)

  require after.has_extended(before, taken)

  claim after.stays_sound(before, taken)

  if before.is_sound() and before.is_before(taken) and before.log.has(taken) {
    prove after.is_well_nested()
    prove after.knows_last_end()
    prove after.has_not_been_silent()
    prove after.has_placed_events()
    prove after.has_placed_doubles()
    prove after.is_sound()
  }
}

// A finished span stays well timed when later ones are added. If one begins at the very moment of
// its timeout, then the outermost span ran too long, and no later event can change that.
proof fn later_spans_keep_timing<K: Owned>(
  span: Span<K>,
  before: [Span<K>],
  after: [Span<K>],
  period: Period,
  policy: Policy,
) {
  require rules.is_well_timed(span, before, period, policy)
  require any was in before { identical(was, span) }
  require every was in before {
    any kept in after { identical(kept, was) }
  }

  require every other in after {
    (any was in before { identical(was, other) }) or every was in before {
      was.end.is_observed() or every event in other.events { is_over_by(was, event.at, policy) }
    }
  }

  claim rules.is_well_timed(span, after, period, policy)

  prove rules.adds_only_later(span, before, after, policy)
}

// The event has stopped the innermost span, or a new one whose start was lost.
spec fn Track.has_stopped(self, before: Track<K>, taken: Event) -> Bool {
  identical(self, Track { ..before, open: @open, done: @done, last_used: taken.at })
    and before.is_in_time(taken.at)
    and @done.anomalies == before.done.anomalies
    and @done.spans.last() is some(span)
    and identical(@done.spans, before.done.spans + [span])
    and span.depth == @open.size
    and span.end == Boundary { at: taken.at, basis: :observed }
    and if before.open.last() is some(was) {
      identical(@open, before.open[..before.open.size - 1])
        and span.start == was.start
        and span.events == was.events + [taken]
    } else {
      before.may_infer(span.start, taken) and @open.is_empty() and span.events == [taken]
    }
}

proof fn stopping_keeps_sound<K: Key + Copy + Owned>(
  before: Track<K>,
  after: Track<K>,
  taken: Event,
) {
  about after.stays_sound(before, taken)

  require after.has_stopped(before, taken)

  claim after.stays_sound(before, taken)

  unfold after.stays_sound(before, taken)
  if before.is_sound() and before.is_before(taken) and before.log.has(taken) {
    unfold before.is_sound()
    prove every span in before.done.spans {
      rules.is_well_timed(span, after.done.spans, after.period, after.policy)
    } by {
      later_spans_keep_timing(span, before.done.spans, after.done.spans, after.period, after.policy)
    }

    prove rules.has_spans_of(after.key, before.done.spans, after.done.spans)
    prove every odd in after.done.anomalies {
      rules.is_rightly_rejected(
        odd, after.key, after.done.spans, after.log, after.period, after.policy,
      )
    } by {
      prove rules.is_rightly_rejected(
        odd, after.key, before.done.spans, after.log, after.period, after.policy,
      )
      unfold rules.is_rightly_rejected(
        odd, after.key, before.done.spans, after.log, after.period, after.policy,
      )
      unfold rules.is_rightly_rejected(
        odd, after.key, after.done.spans, after.log, after.period, after.policy,
      )
    }

    // One part at a time, for the reason at the top of this file.
    prove after.has_sound_result()
    prove after.is_well_nested()
    prove after.knows_last_end()
    prove after.has_explained_starts()
    prove after.knows_last_used()
    prove after.has_not_been_silent()
    prove after.has_placed_events()
    prove after.has_used_innermost()
    prove after.has_placed_doubles()
    prove after.is_sound()
  }
}

// The innermost of the open spans have been ended at `end`, and nothing else has changed.
spec fn Track.has_ended_spans(self, before: Track<K>, end: Boundary) -> Bool {
  identical(self, Track { ..before, open: @open, done: @done })
    and @open.size <= before.open.size
    and identical(@open, before.open[..@open.size])
    and @done.anomalies == before.done.anomalies
    and (if @open.size == before.open.size {
      identical(@done.spans, before.done.spans)
    } else {
      @done.spans.last()?.end == end
    })
    and (every span in before.done.spans {
      any kept in @done.spans { identical(kept, span) }
    })
    and (every span in @done.spans {
      (any was in before.done.spans { identical(was, span) }) or before.is_ended_as(span, end)
    })
    and every depth in @open.size..before.open.size {
      any span in @done.spans { span.depth == depth and before.is_ended_as(span, end) }
    }
}

// `span` is one of the open spans, once that has been given this end.
spec fn Track.is_ended_as(self, span: Span<K>, end: Boundary) -> Bool {
  span.depth < @open.size
    and span.start == @open[span.depth].start
    and span.events == @open[span.depth].events
    and span.end == end
    and (end.basis is :restart | :timeout
      or span.is_left_open_at_last_used == (@last_used == end.at))
}

// The log and the policy give a reason for the open spans to end here.
spec fn Track.may_end(self, end: Boundary) -> Bool {
  @open.is_empty()
    or (@last_used <= end.at and @policy.allows_silence(@last_used, end.at) and match end.basis {
      :observed | :assumed => false
      :restart => @open.size == 1 and any start in @log {
        start.role == :start and start.at == end.at and @is_before(start)
      }
      :timeout => @policy.max_length == end.at - @open[0].start.at
        or @policy.max_silence == end.at - @last_used
      :period_edge | :last_event => @policy.is_running_at(@open[0].start.at, @last_used, @period.to)
        and end.at == if end.basis == :last_event { @last_used } else { @period.to }
    })
}

// The open spans will be over by the time of `next`, if they're given this end.
spec fn Track.ends_before(self, end: Boundary, next: Event) -> Bool {
  starts_there = next.role == :start and next.at == end.at and @log.has(next)
  match end.basis {
    :restart => starts_there
    :timeout => end.at < next.at
      or (starts_there
        and @policy.second_start != :restart
        and not @open.is_empty()
        and @policy.max_length == end.at - @open[0].start.at)
    :observed | :period_edge | :last_event | :assumed => false
  }
}

proof fn ending_keeps_sound<K: Key + Copy + Owned>(
  before: Track<K>,
  after: Track<K>,
  end: Boundary,
) {
  require after.open.is_empty() and after.has_ended_spans(before, end)
  claim if before.is_sound() and before.may_end(end) { after.is_sound() }

  if before.is_sound() and before.may_end(end) {
    prove every span in before.done.spans {
      rules.is_well_timed(span, after.done.spans, after.period, after.policy)
    } by {
      later_spans_keep_timing(span, before.done.spans, after.done.spans, after.period, after.policy)
    }

    prove every span in after.done.spans {
      if before.is_ended_as(span, end) {
        rules.keeps_to_max_silence(span, after.done.spans, after.policy)
      }
    } by {
      ending_keeps_to_max_silence(before, after, end, span)
    }

    if not before.open.is_empty() {
      ending_keeps_last_used(before, after, end, end.at)
      ending_keeps_last_used(before, after, end, after.period.to)
    }

    prove every span in after.done.spans {
      if before.is_ended_as(span, end) {
        rules.has_explained_end(span, after.done.spans, after.period, after.policy)
      }
    }

    prove every span in after.done.spans {
      if before.is_ended_as(span, end) {
        rules.has_explained_start(
          span.start,
          span.events[0],
          span.key,
          after.done.spans,
          after.period,
          after.policy,
        )
      }
    }

    prove every span in after.done.spans {
      rules.is_well_timed(span, after.done.spans, after.period, after.policy)
    }

    prove every odd in after.done.anomalies {
      rules.is_rightly_rejected(
        odd, after.key, after.done.spans, after.log, after.period, after.policy,
      )
    } by {
      ending_keeps_rejection(before, after, end, odd)
    }

    prove after.has_sound_result()
    prove after.knows_last_end()
  }
}

// The next three are lemmas of their own so that the search is short for any key. slow/keys.sh
// tries each kind.
proof fn ending_keeps_to_max_silence<K: Key + Copy + Owned>(
  before: Track<K>,
  after: Track<K>,
  end: Boundary,
  span: Span<K>,
) {
  require after.open.is_empty() and after.has_ended_spans(before, end)
  require before.has_not_been_silent() and before.knows_last_used()
  require before.policy.allows_silence(before.last_used, end.at)
  require before.is_ended_as(span, end) and identical(span.key, after.key)
  claim rules.keeps_to_max_silence(span, after.done.spans, after.policy)

  // Each event that had been used is now in a finished span.
  prove every now: Moment {
    if before.has_recent_event(now) {
      any other in after.done.spans { rules.has_recent_event(other.events, now, after.policy) }
    }
  }

  // Up to `last_used` the span had such an event already, and after that the last one serves.
  prove every now: Moment {
    if span.start.at < now <= end.at and not before.policy.allows_silence(span.start.at, now) {
      before.has_recent_event(now)
    }
  } by {
    cases now <= before.last_used  // This keeps the search short for any key.
  }
}

spec fn Track.has_recent_event(self, now: Moment) -> Bool {
  (any open in @open { rules.has_recent_event(open.events, now, @policy) })
    or any span in @done.spans { rules.has_recent_event(span.events, now, @policy) }
}

proof fn ending_keeps_last_used<K: Key + Copy + Owned>(
  before: Track<K>,
  after: Track<K>,
  end: Boundary,
  until: Moment,
) {
  require after.open.is_empty() and after.has_ended_spans(before, end)
  require not before.open.is_empty() and before.knows_last_used()
  claim rules.is_last_used(after.key, after.done.spans, before.last_used, until)
}

proof fn ending_keeps_rejection<K: Key + Copy + Owned>(
  before: Track<K>,
  after: Track<K>,
  end: Boundary,
  odd: Anomaly,
) {
  require after.open.is_empty() and after.has_ended_spans(before, end)
  require before.has_placed_events() and before.has_placed_doubles()
  require before.done.anomalies.has(odd)
  require rules.is_rightly_rejected(
    odd, before.key, before.done.spans, before.log, before.period, before.policy,
  )

  claim rules.is_rightly_rejected(
    odd, after.key, after.done.spans, after.log, after.period, after.policy,
  )

  rules.new_spans_keep_rejection(
    odd, after.key, before.done.spans, after.done.spans, after.log, after.period, after.policy,
  )
}

// The events of some open spans have been rejected, and nothing else has changed.
spec fn Track.has_dropped_spans(self, before: Track<K>) -> Bool {
  identical(self, Track { ..before, open: @open, done: @done })
    and identical(@done.spans, before.done.spans)
    and every odd in @done.anomalies {
      before.done.anomalies.has(odd)
        or (odd.reason == :never_stopped and any open in before.open { open.events.has(odd.event) })
    }
}

proof fn dropping_keeps_sound<K: Key + Copy + Owned>(before: Track<K>, after: Track<K>) {
  require after.has_dropped_spans(before) and before.has_time_left()
  claim if before.is_sound() { after.has_sound_result() }

  if before.is_sound() and not before.open.is_empty() {
    unfold before.is_sound()
    prove rules.has_event_at(before.log, before.last_used)
    prove every open in before.open {
      every event in open.events {
        rules.lasted_to_end(
          event, after.key, after.done.spans, after.log, after.period, after.policy,
        )
      }
    }

    prove every odd in after.done.anomalies {
      every later in after.done.anomalies { rules.are_consistent(odd, later, after.policy) }
    }
  }
}
