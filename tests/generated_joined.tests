// Many joined days under every policy, compared with the model of each day alone.

import random
import spans { Figures, Pairing, Policy, Role, SecondStart, StillOpen }
import ./helpers { Line, at, pair_lines, parse, period }
import ./inputs { Choices, every_order }
import ./model

// A log that's paired on its own.
data Day { opens: Int, closes: Int, log: List<Line> }

// The days are short, so many events are on a border, and some days take no time.
test "joined days keep the time that each has alone" (seed: u32, choices: Choices) {
  var rng = random.new(seed), days = List<Day>()
  for _ in 0..2 + rng.below(3) {
    opens = days.last()?.closes else 0
    length = rng.below(5)
    log = List.filled_by(rng.below(8), _ => Line {
      machine: if rng.below(8) == 0 { "b" } else { "a" },
      at: at(opens + rng.below(length + 1)),
      role: if rng.below(3) == 0 { :start } else { Role.all[rng.below(4)] },
    })

    days.push(Day { opens, closes: opens + length, log })
  }

  rng.shuffle(edit days)
  check_joined(days, Policy { ..choices.policy(), second_start: each(SecondStart.all) })
}

test "joined days, with every order of up to four events on their border" {
  policy = Policy {
    second_start: each(SecondStart.all),
    orphaned_stop: each(:anomaly, :from_period_start, :allowance(2s)),
    still_open: each(StillOpen.all),
  }

  for ties in every_order([2, 2, 2, 2]) {
    for size in 0..=4 {
      for cut in 0..=size {
        first = Day { opens: 0, closes: 2, log: parse("a start 1") + ties[..cut] }
        second = Day { opens: 2, closes: 4, log: ties[cut..size] + parse("a stop 3") }
        check_joined([first, second], policy)
      }
    }
  }
}

// Each second is as the model has it for that day alone. Only an end can move to another day.
fn check_joined(days: [Day], policy: Policy) {
  var joined = Pairing<Text> {}
  for day in days {
    joined.append(pair_lines(day.log, period(day.opens, day.closes), policy))
  }

  whole = period(0, days.sum(day => day.closes - day.opens))
  unsorted = spans.total(joined, whole, [])
  joined.sort()
  totals = spans.total(joined, whole, [])
  runs = days.flat_map(day => model.pair(day.log, day.opens, day.closes, policy).runs)
  for day in days {
    seconds = List.filled_by(day.closes - day.opens, i => (day.opens + i, day.opens + i + 1))
    for alone in model.total(day.log, day.opens, day.closes, policy, ["a", "b"], seconds) {
      (opens, closes) = seconds[alone.window]
      ended = runs.filter(run => {
        run.machine == alone.key and (run.end?.0 == closes or (run.end?.0 == 0 and opens == 0))
      })

      expected = Figures {
        ..alone.figures,
        observed_ends: ended.count(run => run.end?.1 == :observed),
        inferred_ends: ended.count(run => run.end?.1 != :observed),
      }

      expect totals.figures(alone.key, period(opens, closes)) == expected
      expect unsorted.figures(alone.key, period(opens, closes)) == expected
    }
  }
}
