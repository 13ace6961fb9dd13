# Reviews

## 2027-01-07, at ab70c63
Times are in seconds, and there's one key.

### Bug: joining two pairings makes the totals report a guess as observed
**Input.** A workshop has a log for each day. It pairs each with `:restart`, `:from_period_start` and `:until_period_end`, and joins them with the package's own `Pairing.append` and `Pairing.sort`.
- Day 1 is the period 0 to 100, with "start 10". Its span is 10 to 100 (`:period_edge`).
- Day 2 is the period 100 to 200, with "start 100, stop 150". Its span is 100 to 150, at depth 0.

Then it calls `spans.total` with the period 0 to 200, and the window 0 to 100.

**Right answer.** `active` is 90 and `inferred_active` is 90. Day 1's end is inferred, its last event is at 10, and nothing was nested in it. NOTES.md's rule 13 says that inferred time is never reported as observed. Day 1 gives 90 when it's totalled alone, and so does the joined pairing if day 2's start is at 101.

**What it did.** `active` is 90 and `inferred_active` is **0**, with no warning, though `inferred_ends` is 1. It's the same with the period 0 to 100, and when day 2's span is presumed from its period's start, as for "stop 150, start 160".

README.md says to pair the whole log, and the proofs only cover that. But `stet doc` offers importers `append` and `sort`, and nothing said that their result can't be totalled. README.md now warns of it.

### For the owner to decide
These follow README.md and NOTES.md, and could still hurt a user. The period is 0 to 100, with `:restart` and `:until_period_end`. In the first four, the allowance is 15.
1. **Should an allowance count a machine as active when it was last seen paused?** With a `max_silence` of 20, "start 0, pause 10, stop 60" is active from 45 to 60, with no resume in the log. "start 0, pause 10, pause 25, pause 40" is active from 30 to 40, though the machine keeps saying that it's paused. That time is marked as inferred.
2. **Should one stray pause or resume open a span for the rest of the period?** "start 10, stop 20, resume 21" is active for 89, of which 79 is inferred. With `orphaned_stop: :anomaly` it's 10, and the resume is listed.
3. **Should a doubled or late stop count as another run?** This is NOTES.md's open question. "start 10, stop 20, stop 20" has two observed ends and no anomaly, so nothing in the totals marks the second as a guess.
4. **Should an allowance of `max_length` or more be refused?** With a `max_length` of 10, "pause 30, resume 45, stop 60" is three runs.
5. **Should a pairing record its period?** "start 10, stop 150", paired for 0 to 200 and totalled for 0 to 100, has an observed end in a window that's all unobserved. README.md warns only of a period that's too long.
6. **Should events outside the period inform nothing?** Under `:from_period_start`, "stop -5, stop 50" runs from 0 to 50, though the log shows a stop at -5. "start -10, stop 110" is idle throughout.
7. **Should a dropped run show as idle?** Under `:nest` and `still_open: :anomaly`, "start 10, start 20, stop 30" is idle for 90.
8. **Do many windows that take no time matter?** 10,000 of them, spread over the runs of 10,000 keys, took 58 seconds and gave no rows. With 1,000 keys it was 10 seconds. No real report seems likely to ask for that.

### What I tried, and found right
All of it was done from programs that import the package.
- 300,000 random logs, policies and sets of windows, against a model of my own in Python. They had many ties, unsorted and outside events, periods that take no time, microseconds, times at both ends of a Moment's range, and the longest timeouts and allowances. Every span, anomaly and row agreed.
- 500,000 events in each of 576 mixes of shape, ties and policy, with 1,000 windows and a lookup for each event. None took a second. Nor did 250,000 keys in 500,000 windows.
- Releases with nine kinds of key, and with events that hold a borrow, a float and a Map. All passed, and also under `must not panic`, apart from a recursive key, which Stet itself refuses there.
