// The package's promises, stated of one call on any log. This file is only here for its proofs.
//
// A function that takes closures is proved for those that it's given. These just read a line's
// fields, which may hold anything, so they stand for any key, time and role.
import ./spans { Event, Pairing, Period, Policy, Role }

pub data Line { key: Int, at: Moment, role: Role }

pub fn pair_any_log(log: [Line], period: Period, policy: Policy) -> Pairing<Int> {
  claim every index, line in log {
    result.uses(Event { index, at: line.at, role: line.role }) == 1
  }

  claim every span in result.spans { span.active_time() + span.paused_time() == span.length() }

  // An end is observed only if the log has a stop of that key at that time, and likewise a start.
  claim every span in result.spans {
    if span.end.is_observed() {
      log.has(Line { key: span.key, at: span.end.at, role: :stop })
    }
  }

  claim every span in result.spans {
    if span.start.is_observed() {
      log.has(Line { key: span.key, at: span.start.at, role: :start })
    }
  }

  spans.pair(log, line => line.key, line => line.at, line => line.role, period, policy)
}
