// The package's promises, stated of one call on any log. This file is only here for its proofs.
//
// Each file in promises/ states those about one subject. Its lemmas are in the file of the same
// name in proofs/promises/, and those that several share are in proofs/promises/nesting.stet.

part promises/pairing, promises/totals, promises/joined_days
part proofs/promises/pairing, proofs/promises/totals, proofs/promises/joined_days
part proofs/promises/nesting

import ./event { are_in_sequence }
import ./moments { State, is_innermost, is_open_at, is_state_at, state_in }
import ./period { covering }
import ./rules
import ./spans { Event, Figures, Pairing, Period, Policy, Role, Span, Totals }
import ./totals { spans_of }

pub data Line { key: Int, at: Moment, role: Role }

// A function that takes closures is proved for those that it's given. These just read a line's
// fields, which may hold anything, so they stand for any key, time and role.
fn pair_lines(log: [Line], period: Period, policy: Policy) -> Pairing<Int> {
  // `pair` claims this of its own grouping of the events, which is private. The lemmas need it.
  claim every span in result.spans {
    any its_log: List<Event> {
      rules.agrees_with_log(result, log[span.events[0].index].key, its_log, period, policy)
    }
  }

  spans.pair(log, line => line.key, line => line.at, line => line.role, period, policy)
}
