// A set of moments, which can quickly say how much of any window it covers.

import ./period { Period, are_in_order, covering }

// `earlier` is the length of all the parts before this one.
data Part { from: Moment, to: Moment, earlier: Duration }

pub type Coverage { parts: List<Part> }
  claim every j, part in @parts {
    part.from < part.to and every i in 0..j { @parts[i].to <= part.from }
  }
  claim every j, part in @parts {
    part.earlier.micros() == if j == 0 { 0 } else { @parts[j - 1].total_by(@parts[j - 1].to) }
  }
  // So no total is too long for a Duration.
  claim every part in @parts { 0 <= part.earlier.micros() <= part.from.micros() + (1 << 59) }

internal fn Coverage.empty() -> Coverage { Coverage { parts: [] } }

// Adds as much of the stretches as is between `from` and `to`. They have to be in order, and
// nothing after `from` may be covered yet.
internal fn Coverage.add(edit self, stretches: [Period], from: Moment, to: Moment) {
  proved require are_in_order(stretches) and (to <= from or @ends_by(from))
  claim every now: Moment {
    @has(now) == ((old self).has(now) or (from <= now < to and covering(stretches, now) > 0))
  }

  if to <= from { return }

  // A span with many pauses is added a little at a time, if many others are nested in it.
  first = stretches.partition_point(stretch => stretch.to <= from)
  for done, stretch in stretches[first..] {
    invariant every now: Moment {
      @has(now)
        == ((old self).has(now)
          or (from <= now < to
            and any i in 0..first + done { stretches[i].from <= now < stretches[i].to }))
    }

    if to <= stretch.from { break }
    @push(max(from, stretch.from), min(to, stretch.to))
  }
}

fn Coverage.push(edit self, from: Moment, to: Moment) {
  proved require from < to and @ends_by(from)
  claim every now: Moment { @has(now) == ((old self).has(now) or from <= now < to) }

  earlier = if @parts.last() is some(last) { last.earlier + (last.to - last.from) } else { 0s }
  @parts.push(Part { from, to, earlier })
}

internal fn Coverage.time_in(self, window: Period) -> Duration {
  claim result.micros() == @total_by(window.to) - @total_by(window.from)

  @time_before(window.to) - @time_before(window.from)
}

fn Coverage.time_before(self, now: Moment) -> Duration {
  claim result.micros() == @total_by(now) and result >= 0s

  begun = @parts.partition_point(part => part.from < now)
  last = @parts[..begun].last() else return 0s
  last.earlier + (min(last.to, now) - last.from)
}

pub spec fn Coverage.has(self, now: Moment) -> Bool {
  any part in @parts { part.from <= now < part.to }
}

// It has no moment from `limit` on.
pub spec fn Coverage.ends_by(self, limit: Moment) -> Bool {
  every now: Moment { now < limit or not @has(now) }
}

// How many microseconds it has before `now`, as `counts_each_moment` shows.
pub spec fn Coverage.total_by(self, now: Moment) -> Int {
  if @parts.last_where(part => part.from < now) is some(last) { last.total_by(now) } else { 0 }
}

spec fn Part.total_by(self, now: Moment) -> Int {
  @earlier.micros() + min(@to, now).micros() - @from.micros()
}

pub proof fn counts_each_moment(coverage: Coverage, now: Moment, next: Moment) {
  require next - now == 1us
  claim coverage.total_by(next) == coverage.total_by(now) + Int(coverage.has(now))
}
