# Notes

## Rules that must always hold
1. No event is lost or counted twice: each is used by exactly one span of its own key, or listed once as an anomaly.
2. A stop is never thrown away while its key has a span open.
3. A span's active and paused time add up to its length, and no moment of it is both.
4. A span never counts the time from its pause to its next resume as active, or any time as paused without a pause or a resume to show it.
5. Nothing that was inferred is reported as observed, in a span, in the totals, or once days are joined. An end is observed only if the log has a stop at that very time, and a start only if it has a start.
6. No span reaches outside the period that was observed.
7. A key's spans never overlap, unless nesting was asked for, and then the inner one lies within the outer.
8. No span outlasts `max_length` or `max_silence`, and none is said to have timed out unless one of them ran out at that very time.
9. A span never takes in a start, as a repeat or as a nested span, at the moment when its `max_length` runs out.
10. Each moment counts once: a key's active, paused, idle and unobserved time add up to the window's length.
11. Cutting a window in two changes no total: every figure of the two parts adds up to that of the whole.

## Other rules
- A stretch that takes no time is left out.
- A span whose start is inferred is at depth 0.
- No span is presumed from the period's start if it would have timed out before the key's first event.
- Spans that stopped inside a dropped one keep the depths that they had.
- Spans that start together are in the order that their first events were given, except that those whose allowance reaches back to that moment come last.
- A timeout that runs out exactly at the period's end counts as a timeout.
- If a start comes just as `max_length` runs out, the old span's end is a `:restart` under `:restart`, and otherwise a `:timeout`. Events at that moment that are listed after the start go to the new span.
- In the totals, a span that starts just as another times out isn't nested in it, whatever its depth.
- If the period takes no time, an end in it counts for the window that begins there.
- A key's first span sets its place among a window's rows, even if that span is outside the window or takes no time.
