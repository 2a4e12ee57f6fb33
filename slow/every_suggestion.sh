#!/bin/sh
# Asks the coach about every list of Advanced suspects that one complaint can lead to, and follows
# its suggestions with every job from every setup. That takes a few minutes, so the gate has only
# a sample. Run it after a change to the circuit or the coach.
#
# It works on a copy, since `stet test` runs every test that's in the project.
set -e
copy=$(mktemp -d)
trap 'rm -rf "$copy"' EXIT
cd "$(dirname "$0")"/../site/src
cp -R circuit rules fingerprints.tests wording.stet "$copy"
head -n 1 ../../package.stet > "$copy"/package.stet
cd "$copy"
cat >> rules/coach.tests <<'END'

test "in full, every list of Advanced suspects has a suggestion" {
  set_time_limit(20m)
  (group, arrival) = each(groups_by_complaint(:advanced))
  for suspects in subsets_of(group, 1) { expect_true_branches(suspects, arrival) }
}
END
cat >> rules/steps.tests <<'END'

test "in full, every Advanced job's suggestions can be followed from every setup" {
  set_time_limit(20m)
  job = each(jobs.of_course(:advanced))
  for start in every_setup() { follow_suggestions_from(start, job) }
}
END
stet test --optimized rules/coach.tests --only "in full"
stet test --optimized rules/steps.tests --only "in full"
