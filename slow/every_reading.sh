#!/bin/sh
# Compares every reading that can be taken with the model's, which is 23 million of them. That
# takes a minute or two, so the gate leaves it out. Run it after a change to site/src/circuit.
#
# It works on a copy, since `stet test` runs every test that's in the project.
set -e
copy=$(mktemp -d)
trap 'rm -rf "$copy"' EXIT
cp "$(dirname "$0")"/../site/src/circuit/* "$copy"
cd "$copy"
cat >> readings.tests <<'END'

test "every reading matches the model" {
  set_time_limit(10m)
  expect_model_readings(each(faults.all()), Point.all.size * Point.all.size)
}
END
stet test --optimized readings.tests --only "every reading"
