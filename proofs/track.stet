// What a track has to keep true from one event to the next, for its result to follow the rules.
part of track

spec fn Track.is_sound(self) -> Bool {
  opaque
  @has_sound_result()
    and @is_well_nested()
    and @knows_last_end()
    and @has_explained_starts()
    and @knows_last_used()
    and @has_not_been_silent()
    and @has_placed_events()
    and @has_used_innermost()
    and @has_placed_doubles()
}

spec fn Track.has_sound_result(self) -> Bool {
  follows_rules(@done, @key, @log, @period, @policy)
    and every odd in @done.anomalies { @log.has(odd.event) }
}

// Each open span began inside those around it, and each finished one is before it or inside it.
spec fn Track.is_well_nested(self) -> Bool {
  every depth, open in @open {
    are_in_sequence(open.events)
      and (every event in open.events { @log.has(event) })
      and (every outer in 0..depth { @open[outer].events[0].at <= open.start.at })
      and every span in @done.spans {
        (span.end.at <= open.start.at and is_over_by(span, open.events[0].at, @policy))
          or (@policy.second_start == :nest
            and span.end.is_observed()
            and span.depth > depth
            and open.events[0].at <= span.start.at
            and span.end.at <= @last_used)
      }
  }
}

// An allowance that stops at `last_end` reaches no finished span, and no event that one had no use
// for.
spec fn Track.knows_last_end(self) -> Bool {
  (every span in @done.spans { span.end.at <= @last_end() }) and every odd in @done.anomalies {
    not rules.is_doubled(odd)
      or @had_begun_at(0, odd.event)
      or odd.event.at <= @last_end()
      or @done.spans.last()?.end.basis == :last_event
  }
}

spec fn Track.has_explained_starts(self) -> Bool {
  every open in @open {
    rules.has_explained_start(open.start, open.events[0], @key, @done.spans, @period, @policy)
  }
}

// `last_used` is the time of an event, which is in the innermost open span or in a finished one.
spec fn Track.knows_last_used(self) -> Bool {
  (every span in @done.spans {
    every event in span.events { event.at <= @last_used and @log.has(event) }
  })
    and if @open.last() is some(innermost) {
      rules.has_event_at(innermost.events, @last_used)
        or any span in @done.spans { rules.has_event_at(span.events, @last_used) }
    } else {
      not @done.spans.is_empty() or @last_used == @period.from
    }
}

// Each open span has kept to `max_silence` so far, by events that will be in the result if it is.
spec fn Track.has_not_been_silent(self) -> Bool {
  every depth, open in @open {
    every now: Moment {
      if open.start.at < now <= @last_used and not @policy.allows_silence(open.start.at, now) {
        (any inner in depth..@open.size {
          rules.has_recent_event(@open[inner].events, now, @policy)
        }) or any span in @done.spans { rules.has_recent_event(span.events, now, @policy) }
      }
    }
  }
}

// The events that were rejected stay outside the open spans, and those that the open spans have
// stay outside the finished ones.
spec fn Track.has_placed_events(self) -> Bool {
  (every odd in @done.anomalies { odd.reason != :never_stopped }) and every depth, open in @open {
    (every odd in @done.anomalies {
      odd.reason != :not_started or not rules.had_begun(open.start, open.events, odd.event)
    })
      and every event in open.events {
        (every span in @done.spans { not rules.was_open_for(span, event, @log, @policy) })
          and every inner in depth + 1..@open.size {
            not rules.had_begun(@open[inner].start, @open[inner].events, event)
          }
      }
  }
}

// A finished span's events only came while an open one was open if it's nested in that.
spec fn Track.has_used_innermost(self) -> Bool {
  every depth, open in @open {
    every span in @done.spans {
      depth < span.depth
        or every event in span.events { not rules.had_begun(open.start, open.events, event) }
    }
  }
}

// A doubled pause or resume came after some span began and before the open ones were overdue. It
// would have left the innermost as it was.
spec fn Track.has_placed_doubles(self) -> Bool {
  every odd in @done.anomalies {
    if rules.is_doubled(odd) {
      not (@open.is_empty() and @done.spans.is_empty())
        and (not @had_begun_at(0, odd.event)
          or (@policy.allows_length(@open[0].start.at, odd.event.at)
            and @policy.allows_silence(@last_used, odd.event.at)))
        and every depth, open in @open {
          not @had_begun_at(depth, odd.event)
            or rules.changes_nothing(odd, open.events)
            or @had_begun_at(depth + 1, odd.event)
            or rules.was_any_open(@key, @done.spans, depth + 1, odd.event, @log, @policy)
        }
    }
  }
}

spec fn Track.had_begun_at(self, depth: Int, event: Event) -> Bool {
  0 <= depth < @open.size and rules.had_begun(@open[depth].start, @open[depth].events, event)
}

// All that the track has recorded comes before this event.
spec fn Track.is_before(self, next: Event) -> Bool {
  (every span in @open {
    every event in span.events { event.precedes(next) }
  })
    and (every odd in @done.anomalies { odd.event.precedes(next) })
    and every span in @done.spans {
      rules.had_ended(span, next, @log, @policy)
        and is_over_by(span, next.at, @policy)
        and every event in span.events { event.precedes(next) }
    }
}

// Another span may follow this one at `now`. A span that was open at the period's end has none.
spec fn is_over_by<K: Owned>(span: Span<K>, now: Moment, policy: Policy) -> Bool {
  match span.end.basis {
    :observed | :restart => span.end.at <= now
    :timeout => span.end.at < now or (span.end.at == now and rules.gives_way_to_start(span, policy))
    :period_edge | :last_event | :assumed => false
  }
}

// If the track was ready for the event that it has taken, it's now ready for any later one.
spec fn Track.stays_sound(self, before: Track<K>, taken: Event) -> Bool {
  opaque
  if before.is_sound() and before.is_before(taken) and before.log.has(taken) {
    @is_sound() and every later: Event {
      if taken.precedes(later) { @is_before(later) }
    }
  } else {
    true
  }
}
