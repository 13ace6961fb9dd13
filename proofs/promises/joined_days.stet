// Why the spans of other days change no moment of a day.
part of proved

// `joined` has all of a day's spans, and any others are before or after its period.
spec fn adds_only_outside(day: [Span<Int>], joined: [Span<Int>], period: Period) -> Bool {
  (every span in day {
    any kept in joined { identical(kept, span) }
  })
    and every span in joined {
      span.end.at <= period.from
        or period.to <= span.start.at
        or any own in day { identical(own, span) }
    }
}

proof fn joined_day_keeps_time(
  day: [Span<Int>],
  joined: [Span<Int>],
  log: [Line],
  period: Period,
  whole: Period,
  key: Int,
  alone: Figures,
  together: Figures,
  window: Period,
) {
  require are_nested_runs_of(day, log, period)
    and every span in day { agrees_with_last_used(span, day) }
  require adds_only_outside(day, joined, period) and window.length() == 1us
  require whole.from <= period.from <= window.from and window.to <= period.to <= whole.to
  require alone.follow(spans_of(day, key), window, period)
  require together.follow(spans_of(joined, key), window, whole)
  claim have_same_time(alone, together)

  spec own = spans_of(day, key)
  key_has_nested_runs(day, log, period, key)
  prove every span in own { agrees_with_last_used(span, own) }
  prove adds_only_outside(own, spans_of(joined, key), period)
  joined_day_keeps_state(own, spans_of(joined, key), period, key, window.from)
}

proof fn joined_day_keeps_state(
  own: [Span<Int>],
  joined: [Span<Int>],
  period: Period,
  key: Int,
  now: Moment,
) {
  require are_well_nested(own) and are_deeper_if_later(own)
  require every span in own {
    span.key == key
      and span.is_within(period)
      and are_in_sequence(span.events)
      and agrees_with_last_used(span, own)
  }

  require adds_only_outside(own, joined, period) and period.from <= now < period.to
  claim every alone: State {
    every together: State {
      if is_state_at(alone, own, now) and is_state_at(together, joined, now) { alone == together }
    }
  }

  deepest_is_innermost(own, now)
  prove every span in own {
    if is_innermost(span, own, now) {
      is_innermost(span, joined, now) and state_in(span, joined, now) == state_in(span, own, now)
    }
  } by {
    last_used_is_in_own_day(span, own, key, now)
  }
}

// What showed that a span lasted is in its own day, so a later day's span has nothing to add.
proof fn last_used_is_in_own_day(span: Span<Int>, own: [Span<Int>], key: Int, now: Moment) {
  require are_deeper_if_later(own)
    and every other in own { other.key == key and are_in_sequence(other.events) }
  require any kept in own { identical(kept, span) }
  require is_innermost(span, own, now) and agrees_with_last_used(span, own)
  claim if span.is_left_open_at_last_used and moments.is_after_own_events(span, now) {
    any inner in own { moments.starts_inside(inner, span, now) }
  }
}
