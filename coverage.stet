// A set of moments, which can quickly say how much of any window it covers.

import ./span { Period }

// `earlier` is the length of all the parts before this one.
data Part { from: Moment, to: Moment, earlier: Duration }

pub type Coverage { parts: List<Part> }

internal fn Coverage.empty() -> Coverage { Coverage { parts: [] } }

// Adds as much of the stretches as is between `from` and `to`. They have to be in order, and
// nothing after `from` may be covered yet.
internal fn Coverage.add(edit self, stretches: [Period], from: Moment, to: Moment) {
  if to <= from { return }

  // A span with many pauses is added a little at a time, if many others are nested in it.
  first = stretches.partition_point(stretch => stretch.to <= from)
  for stretch in stretches[first..] {
    if to <= stretch.from { break }
    @push(max(from, stretch.from), min(to, stretch.to))
  }
}

fn Coverage.push(edit self, from: Moment, to: Moment) {
  earlier = if @parts.last() is some(last) { last.earlier + (last.to - last.from) } else { 0s }
  @parts.push(Part { from, to, earlier })
}

internal fn Coverage.time_in(self, window: Period) -> Duration {
  @time_before(window.to) - @time_before(window.from)
}

fn Coverage.time_before(self, now: Moment) -> Duration {
  begun = @parts.partition_point(part => part.from < now)
  last = @parts[..begun].last() else return 0s
  last.earlier + (min(last.to, now) - last.from)
}
