# Reviews
Both bugs below have been fixed, and windows that take no time are now fast. The owner settled the other questions by keeping the behavior as it is.

## 2027-01-07, at ab70c63
Times are in seconds, and there's one key.

### Bug: joining two pairings makes the totals report a guess as observed
**Input.** A workshop has a log for each day. It pairs each with `:restart`, `:from_period_start` and `:until_period_end`, and joins them with the package's own `Pairing.append` and `Pairing.sort`.
- Day 1 is the period 0 to 100, with "start 10". Its span is 10 to 100 (`:period_edge`).
- Day 2 is the period 100 to 200, with "start 100, stop 150". Its span is 100 to 150, at depth 0.

Then it calls `spans.total` with the period 0 to 200, and the window 0 to 100.

**Right answer.** `active` is 90 and `inferred_active` is 90. Day 1's end is inferred, its last event is at 10, and nothing was nested in it. NOTES.md's rule 13 says that inferred time is never reported as observed. Day 1 gives 90 when it's totalled alone, and so does the joined pairing if day 2's start is at 101.

**What it did.** `active` is 90 and `inferred_active` is **0**, with no warning, though `inferred_ends` is 1. It's the same with the period 0 to 100, and when day 2's span is presumed from its period's start, as for "stop 150, start 160".

README.md says to pair the whole log, and the proofs only cover that. But `stet doc` offers importers `append` and `sort`, and nothing said that their result can't be totalled. README.md now warns of it.

### For the owner to decide
These follow README.md and NOTES.md, and could still hurt a user. The period is 0 to 100, with `:restart` and `:until_period_end`. In the first four, the allowance is 15.
1. **Should an allowance count a machine as active when it was last seen paused?** With a `max_silence` of 20, "start 0, pause 10, stop 60" is active from 45 to 60, with no resume in the log. "start 0, pause 10, pause 25, pause 40" is active from 30 to 40, though the machine keeps saying that it's paused. That time is marked as inferred.
2. **Should one stray pause or resume open a span for the rest of the period?** "start 10, stop 20, resume 21" is active for 89, of which 79 is inferred. With `orphaned_stop: :anomaly` it's 10, and the resume is listed.
3. **Should a doubled or late stop count as another run?** This is NOTES.md's open question. "start 10, stop 20, stop 20" has two observed ends and no anomaly, so nothing in the totals marks the second as a guess.
4. **Should an allowance of `max_length` or more be refused?** With a `max_length` of 10, "pause 30, resume 45, stop 60" is three runs.
5. **Should a pairing record its period?** "start 10, stop 150", paired for 0 to 200 and totalled for 0 to 100, has an observed end in a window that's all unobserved. README.md warns only of a period that's too long.
6. **Should events outside the period inform nothing?** Under `:from_period_start`, "stop -5, stop 50" runs from 0 to 50, though the log shows a stop at -5. "start -10, stop 110" is idle throughout.
7. **Should a dropped run show as idle?** Under `:nest` and `still_open: :anomaly`, "start 10, start 20, stop 30" is idle for 90.
8. **Do many windows that take no time matter?** 10,000 of them, spread over the runs of 10,000 keys, took 58 seconds and gave no rows. With 1,000 keys it was 10 seconds. No real report seems likely to ask for that.

### What I tried, and found right
All of it was done from programs that import the package.
- 300,000 random logs, policies and sets of windows, against a model of my own in Python. They had many ties, unsorted and outside events, periods that take no time, microseconds, times at both ends of a Moment's range, and the longest timeouts and allowances. Every span, anomaly and row agreed.
- 500,000 events in each of 576 mixes of shape, ties and policy, with 1,000 windows and a lookup for each event. None took a second. Nor did 250,000 keys in 500,000 windows.
- Releases with nine kinds of key, and with events that hold a borrow, a float and a Map. All passed, and also under `must not panic`, apart from a recursive key, which Stet itself refuses there.

## 2027-01-07, at 9288ec1
A second review, of what the one above left out. Its bug is still there, since no code has changed.

### Bug: a program whose key is a Char or a Bool can't be released if it has any claim
**Input.** Add the package to an empty tool, and take README.md's first example. Name the machines by letter, so that `machine` is a Char, with `'L'` and `'K'`. Add this function, which has nothing to do with spans, and print `percent(5)` in `main`. Then run `stet release --no-tests`.
```stet
fn percent(part: Int) -> Int {
  claim 0 <= result <= 100

  part.clamp(0, 100)
}
```

**Right answer.** It releases. README.md says that the key "can be anything that a Map's can", and that "a program that claims nothing about its spans has none of the package's claims to prove". Without the `claim` line, it releases in a second and prints the right spans.

**What it did.** After a minute, with an empty cache, no release was built:
```
release: FAILED: the claim at deps/local.spans/span.stet:146 isn't proved.
deps/local.spans/span.stet:146: not proved: the step on proofs/steps.stet:301 isn't proved. The search reached its limit at proofs/steps.stet:301.
```
- **The keys `Char`, `Bool` and `Bool?` all fail at that step,** with a claim about the spans. I also saw Char and Bool fail with an unrelated claim. `stet prove --thorough` didn't help, when tried for Bool. The other 25 kinds of key that I tried were released.
- **That second sentence of README.md is wrong for a Text key too.** The same program then releases, but proves 42 claims where it wrote one, which took 19 seconds. Each unrelated claim that I tried did that, including one about printing. test/importer.sh only checks the sentence on programs that have no claim at all.

### For the owner to decide
These follow README.md and NOTES.md, and could still hurt a user. Times are in seconds, the period is 0 to 100, and the policy is `:restart` and `:until_period_end` unless it says otherwise.
1. **Should time be observed when the log shows that a pause or a resume was lost?** "start 0, resume 80, stop 90" is active for 90, and "start 0, pause 10, pause 80, stop 90" is paused for 80. None of that is inferred. The stray event is listed as an anomaly, but the totals give no sign of it.
2. **Should one lost stop under `:nest` make the later gaps observed work?** "start 0, start 50, stop 60, start 90, stop 95" is active for all 100, with only 5 inferred and no anomaly. Under `:repeat`, a lost stop can hide the next run: "start 0, pause 10, start 50, stop 90" is paused for 80, all observed.
3. **Should a timeout override `still_open`?** With `:until_last_event`, "start 10" is active for 0 if `max_silence` is 91, and for 90 if it's 90. So a tighter timeout adds time. With `still_open: :anomaly` and a timeout of 90, the run is kept.

### What I tried, and found right
- 30,000 random logs, policies and sets of windows, through an importer built for Python, JavaScript and Wasm. The three agreed on every span, anomaly and row that was printed, including microseconds in the years 1 and 9892.
- 25,000 and 100,000 events in nine shapes, in JavaScript and Wasm, including keys that are multiples of 2^32, and logs that are newest first. The time grew about in proportion, and none took a second.
- Releases with claims, for those 25 kinds of key, and with closures that parse, look up, capture or may panic.
- Totals of a nested pairing from which the caller had removed the inner or the outer span.
