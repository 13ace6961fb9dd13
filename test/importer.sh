#!/bin/sh
# Releases programs that import this package, as a user would, and checks what they print.
#
# The package's own proof can't stand in for this. A guard that needs one of its claims passes
# there, and can still fail the release of a program that imports it.
set -eu

. test/support/app.sh

# A program that claims nothing has nothing to prove. If it had to prove the package's claims again
# for its key, there would be keys for which it couldn't.
expect_no_proofs() {
  if grep -E '^Proved +[0-9]+ claim' out/main.report; then
    echo "the release had to prove the package's claims" >&2
    exit 1
  fi
}

for section in "Pair a log" "Total it by shift" "Join two days"; do
  readme_block "$section" stet > src/main.stet
  readme_block "$section" text > ../expected
  release_and_run
  expect_no_proofs
done

# This one has keys that are tuples and records, and calls each of the package's functions.
cat > src/main.stet <<'END'
import local/spans { Period, Policy, Role }

data Job { host: Text, number: Int }
data Line { job: Job, at: Moment, role: Role }

fn main() {
  opening = Moment.epoch()
  period = Period.between(opening, opening + 1m) else panic("the period is backward")
  policy = Policy { second_start: :nest, orphaned_stop: :from_period_start, still_open: :anomaly }
  log = [
    Line { job: Job { host: "a", number: 1 }, at: opening + 250ms, role: :start },
    Line { job: Job { host: "a", number: 2 }, at: opening + 500ms, role: :stop },
    Line { job: Job { host: "a", number: 1 }, at: opening + 1s, role: :pause },
    Line { job: Job { host: "a", number: 1 }, at: opening + 3s, role: :stop },
  ]

  by_record = spans.pair(log, line => line.job, line => line.at, line => line.role, period, policy)
  for span in by_record.spans {
    Console.print("{span.key.number}: {span.active_time()} + {span.paused_time()} = {span.length()}")
  }

  by_tuple = spans.pair(
    log,
    key: line => (line.job.host, line.job.number),
    time: line => line.at,
    role: line => line.role,
    period: period,
    policy: policy,
  )

  for span in by_tuple.spans {
    Console.print("{span.key.1}: {span.start.is_observed()} {span.active.map(part => part.length())}")
  }

  for row in spans.total(by_record, period, [period]).rows {
    Console.print("{row.key.number}: {row.figures.active} + {row.figures.paused}")
  }

  Console.print("{spans.total(by_tuple, period, []).figures(("a", 2), period).inferred_active}")

  allow = Policy { ..policy, orphaned_stop: :allowance(100ms) }
  allowed = spans.pair(log, line => line.job, line => line.at, line => line.role, period, allow)
  for span in allowed.spans { Console.print("{span.start.basis.name}: {span.length()}") }
}
END

cat > ../expected <<'END'
2: 500ms + 0s = 500ms
1: 750ms + 2s = 2.75s
2: false [500ms]
1: true [750ms]
2: 500ms + 0s
1: 750ms + 2s
500ms
observed: 2.75s
assumed: 100ms
END

release_and_run
expect_no_proofs

# This one's key is optional, as when some lines of a log name no user.
cat > src/main.stet <<'END'
import local/spans { Period, Policy, Role }

data Line { user: Text?, at: Moment, role: Role }

fn main() {
  opening = Moment.epoch()
  log = [
    Line { user: none, at: opening, role: :start },
    Line { user: "ada", at: opening + 1s, role: :start },
    Line { user: none, at: opening + 2s, role: :stop },
  ]

  period = Period { from: opening, to: opening + 9s }
  policy = Policy { second_start: :nest, orphaned_stop: :anomaly, still_open: :until_period_end }
  pairing = spans.pair(log, line => line.user, line => line.at, line => line.role, period, policy)
  for span in pairing.spans { Console.print("{span.key else "nobody"}: {span.length()}") }
}
END

cat > ../expected <<'END'
nobody: 2s
ada: 8s
END

release_and_run
expect_no_proofs

# This one has claims that rest on the package's, so its release does prove those again for its key.
cat > src/main.stet <<'END'
import local/spans { Event, Pairing, Period, Policy, Role }

data Line { user: Text?, at: Moment, role: Role }

fn sessions(log: [Line], period: Period) -> Pairing<Text?> {
  claim every span in result.spans { span.active_time() + span.paused_time() == span.length() }
  claim every index, line in log {
    result.uses(Event { index, at: line.at, role: line.role }) == 1
  }

  policy = Policy { second_start: :nest, orphaned_stop: :anomaly, still_open: :until_period_end }
  spans.pair(log, line => line.user, line => line.at, line => line.role, period, policy)
}

fn main() {
  opening = Moment.epoch()
  log = [Line { user: none, at: opening, role: :start }]
  for span in sessions(log, Period { from: opening, to: opening + 9s }).spans {
    Console.print("{span.key else "nobody"}: {span.length()}")
  }
}
END

echo "nobody: 9s" > ../expected
release_and_run
