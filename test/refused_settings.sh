#!/bin/sh
# The compiler refuses these settings, so a test in Stet can't contain them.
set -eu
mkdir -p tmp
trap 'rm -f tmp/misuse.stet' EXIT

# Checks a program that has these settings as well as the usual ones.
check() {
  cat > tmp/misuse.stet <<END
import tidegauge { Outbox, Settings }

fn main() { _ = Outbox(Settings { interval: 60, capacity: 360, sudden_change: 50, $1 }) }
END
  stet check tmp/misuse.stet 2>&1
}

# Takes the settings, and words that their error has to contain.
expect_refused() {
  if report=$(check "$1"); then
    echo "accepted: $1"
    exit 1
  fi

  echo "$report" | grep -qF "$2" || { echo "$report"; exit 1; }
}

check 'slot_period: 300'
expect_refused 'outage: 7200' 'is missing `slot_period`'

check 'slot_period: 300, extra_repeats: 1'
check 'slot_period: 300, extra_repeats: 16'
expect_refused 'slot_period: 300, repeats: 0' 'clause of `Repeats`'
expect_refused 'slot_period: 300, extra_repeats: 0' 'clause of `ExtraRepeats`'
expect_refused 'slot_period: 300, extra_repeats: 17' 'clause of `ExtraRepeats`'
