import ./helpers { outline, pair_log, period }

test "pauses divide a span into active and paused stretches" {
  log = "a start 10, a pause 20, a resume 25, a pause 40, a resume 42, a stop 50"
  [span] = pair_log(log).spans else panic("not one span")
  expect span.active == [period(10, 20), period(25, 40), period(42, 50)]
  expect span.paused == [period(20, 25), period(40, 42)]
  expect span.active_time() == 33s and span.paused_time() == 7s and span.length() == 40s
}

test "a span that ends while paused is paused up to its end" {
  (log, end) = each(("a start 10, a pause 20, a stop 50", 50), ("a start 10, a pause 20", 100))
  [span] = pair_log(log).spans else panic("not one span")
  expect span.active == [period(10, 20)] and span.paused == [period(20, end)]
}

test "a restart while paused begins an active span" {
  log = "a start 10, a pause 20, a start 30, a stop 40"
  [first, second] = pair_log(log).spans else panic("not two spans")
  expect first.paused == [period(20, 30)]
  expect second.active == [period(30, 40)] and second.paused.is_empty()
}

test "a stretch that takes no time is left out" {
  log = "a start 10, a pause 10, a resume 20, a pause 30, a resume 30, a stop 40"
  [span] = pair_log(log).spans else panic("not one span")
  expect span.active == [period(20, 30), period(30, 40)] and span.paused == [period(10, 20)]
}

test "a doubled pause or resume is an anomaly, and the first one counts" {
  pairing = pair_log("a start 10, a pause 20, a pause 25, a resume 30, a resume 35, a stop 40")
  expect outline(pairing) == ["a 10..40 [0, 1, 3, 5]", "2 already_paused", "4 not_paused"]
  expect pairing.spans[0].paused == [period(20, 30)]
}

test "a pause or a resume needs an open span" {
  expect outline(pair_log("a pause 5, a start 10, a stop 20, a resume 30"))
    == ["a 10..20 [1, 2]", "0 not_started", "3 not_started"]
}
