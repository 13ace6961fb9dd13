#!/bin/sh
# For each kind of key, proves a program whose claims rest on the package's. Run it from the
# project's top after changing a proof. It takes some minutes.
#
# Such a program proves the package's claims again for its own key, without proofs/found. So a
# step that's only just in reach for our keys can be out of reach for its.
set -eu

package=$PWD
work=$(mktemp -d)
trap 'rm -rf "$work"' EXIT
cd "$work"

stet new app tool empty
cd app
stet add "$package" local/spans

status=0
for key in 'Text' 'Text?' 'Int?' 'List<Text>' '[u8; 4]' '(Text, Int?)' 'Job' 'Job?' 'Source'; do
  rm -rf proofs
  cat > src/main.stet <<END
import local/spans { Event, Figures, Pairing, Period, Policy, Role }

pub data Job { host: Text, user: Text? }
pub type Source = console | remote(Text)
data Line { key: $key, at: Moment, role: Role }

fn runs(log: [Line], period: Period, policy: Policy) -> Pairing<$key> {
  claim every span in result.spans { span.active_time() + span.paused_time() == span.length() }
  claim every index, line in log {
    result.uses(Event { index, at: line.at, role: line.role }) == 1
  }

  spans.pair(log, line => line.key, line => line.at, line => line.role, period, policy)
}

fn first_row(pairing: Pairing<$key>, period: Period, shift: Period) -> Figures? {
  claim if result is some(got) { got.active + got.paused + got.idle + got.unobserved == shift.length() }

  spans.total(pairing, period, [shift]).rows.first()?.figures
}

fn main() {
  period = Period { from: Moment.epoch(), to: Moment.epoch() }
  policy = Policy { second_start: :nest, orphaned_stop: :anomaly, still_open: :anomaly }
  pairing = runs([], period, policy)
  Console.print("{pairing.spans.size} {first_row(pairing, period, period) is none}")
}
END

  if stet prove --thorough > ../printed 2>&1; then
    echo "$key: proved"
  else
    echo "$key: NOT PROVED"
    cat ../printed
    status=1
  fi
done

exit $status
