// The package's promises, stated of one call on any log. This file is only here for its proofs.
//
// Each file in promises/ states those about one subject. Its lemmas are in the file of the same
// name in proofs/promises/, and those that several share are in proofs/promises/nesting.stet.
//
// A function that takes closures is proved for those that it's given. These just read a line's
// fields, which may hold anything, so they stand for any key, time and role.
part promises/pairing, promises/totals, promises/joined_days
part proofs/promises/pairing, proofs/promises/totals, proofs/promises/joined_days
part proofs/promises/nesting

import ./event { are_in_sequence }
import ./moments { State, is_innermost, is_open_at, is_state_at, state_in }
import ./period { covering }
import ./rules
import ./spans { Event, Figures, Pairing, Period, Policy, Role, Span, Totals }
import ./totals { spans_of }

pub data Line { key: Int, at: Moment, role: Role }
