// How the scripts that time the package build a large log and pair it.
import spans { Pairing, Period, Policy, Role }

pub data Line { key: Int, at: Moment, role: Role }

pub const cycle: [Role; 4] = [:start, :pause, :resume, :stop]

pub const nest = Policy {
  second_start: :nest,
  orphaned_stop: :anomaly,
  still_open: :until_period_end,
}

// From one second to another.
pub fn period(from: Int, to: Int) -> Period {
  Period { from: Moment.from_seconds(from), to: Moment.from_seconds(to) }
}

// The lines are `gap` apart, from second 0. `event_at` gives each one's key and role.
pub fn evenly_spaced(size: Size, gap: Duration, event_at: fn(Int) -> (Int, Role)) -> List<Line> {
  List.filled_by(size, i => {
    (key, role) = event_at(i)
    Line { key, at: Moment.epoch() + gap * i, role }
  })
}

pub fn pair(log: [Line], observed: Period, policy: Policy) -> Pairing<Int> {
  spans.pair(log, line => line.key, line => line.at, line => line.role, observed, policy)
}
