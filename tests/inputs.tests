// The logs and policies that the generated tests draw from.

import spans { Policy, Role, SecondStart, StillOpen }
import ./helpers { Line, at }

// The period is from 1 to 12, so some events fall outside it, and many share a time.
pub const from = 1
pub const to = 12

pub type Second = Int where 0 <= it <= 13
pub type Name = a | b
pub type Limit = Int where 1 <= it <= 12
pub type Orphans = anomaly | from_period_start | allowance(Limit)

pub data Choices {
  second_start: SecondStart,
  orphaned_stop: Orphans,
  still_open: StillOpen,
  max_length: Limit?,
  max_silence: Limit?,
}

pub fn Choices.policy(self) -> Policy {
  Policy {
    second_start: @second_start,
    orphaned_stop: match @orphaned_stop {
      :anomaly => :anomaly
      :from_period_start => :from_period_start
      :allowance(seconds) => :allowance(Duration.from_seconds(seconds))
    },
    still_open: @still_open,
    max_length: @max_length.map(seconds => Duration.from_seconds(seconds)),
    max_silence: @max_silence.map(seconds => Duration.from_seconds(seconds)),
  }
}

pub fn log_of(entries: [(Name, Second, Role)]) -> List<Line> {
  entries.map(((name, second, role)) => Line { machine: name.name, at: at(second), role })
}

// Every log of key a that has an event of any role at each of these seconds.
pub fn every_order(seconds: [Int]) -> List<List<Line>> {
  List.filled_by(4.pow(seconds.size), number => {
    List.filled_by(seconds.size, place => {
      Line { machine: "a", at: at(seconds[place]), role: Role.all[number / 4.pow(place) % 4] }
    })
  })
}
