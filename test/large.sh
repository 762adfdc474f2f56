#!/bin/sh
# Runs a job of 100,000 costs through the built program, with 50,000 approvals and one
# reclassification that replays all of them.
set -eu

awk 'BEGIN {
  print "contract fee 10% contractor_share 25%"
  print "fund general 60,000"
  print "cost rock 60,000 site_condition"
  for (i = 0; i < 50000; i++) {
    print "cost storm" i " 1 weather"
    print "cost extra" i " 2 unapproved_scope"
    print "approve extra" i
  }
  print "reclassify rock approved_scope"
}' > job

"$PROGRAM" job > out
grep -Eq '^Ceiling +242,000\.00$' out
grep -Eq '^  Absorbed by the contractor +0\.00$' out
grep -Eq "^  Owner's share +7,500\.00$" out
test "$(grep -Ec 'now +general fund 1\.00$' out)" = 50000
