// A period, and the terms that claims use for a list of them, such as a span's stretches.

// A stretch of time.
pub data Period { from: Moment, to: Moment } where from <= to

// For times that come from outside. Returns none if `to` is before `from`.
pub fn Period.between(from: Moment, to: Moment) -> Period? {
  if from <= to { Period { from, to } } else { none }
}

pub fn Period.length(self) -> Duration { @to - @from }

internal fn total_length(stretches: [Period]) -> Duration {
  claim if total_micros(stretches) <= 1 << 60 { result.micros() == total_micros(stretches) }

  var total = 0s
  for stretch in stretches { total += stretch.length() }

  total
}

pub spec fn total_micros(stretches: [Period]) -> Int {
  claim result >= 0

  stretches.sum(stretch => stretch.to.micros() - stretch.from.micros())
}

// The stretches add up to the time between `from` and `to`. Each moment of that is in exactly one
// of them, and no other moment is in any.
pub spec fn tiles(active: [Period], paused: [Period], from: Moment, to: Moment) -> Bool {
  total_micros(active) + total_micros(paused) == to.micros() - from.micros() and every now: Moment {
    covering(active, now) + covering(paused, now) == Int(from <= now < to)
  }
}

pub spec fn covering(stretches: [Period], now: Moment) -> Int {
  stretches.count(stretch => stretch.from <= now < stretch.to)
}

// None is empty, and each ends by the time that the next begins.
pub spec fn are_in_order(stretches: [Period]) -> Bool {
  every j, stretch in stretches {
    stretch.from < stretch.to and every i in 0..j { stretches[i].to <= stretch.from }
  }
}

pub spec fn all_end_by(stretches: [Period], limit: Moment) -> Bool {
  every stretch in stretches { stretch.to <= limit }
}
