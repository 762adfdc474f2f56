#!/bin/sh
# Runs four large jobs through the built program, $PROGRAM.
set -eu

# 100,000 costs with 50,000 approvals, and then a reclassification that replays them all.
approvals() {
  awk 'BEGIN {
    print "contract fee 10% contractor_share 25%"
    print "fund general 60,000"
    print "cost rock 60,000 site_condition"
    for (i = 0; i < 50000; i++) {
      print "cost storm" i " 1 weather"
      print "cost extra" i " 2 unapproved_scope"
      print "approve extra" i
    }
    print "reclassify rock approved_scope"
  }' > job

  "$PROGRAM" job > out
  grep -Eq '^Ceiling +242,000\.00$' out
  grep -Eq '^  Absorbed by the contractor +0\.00$' out
  grep -Eq "^  Owner's share +7,500\.00$" out
  test "$(grep -Ec 'now +general fund 1\.00$' out)" = 50000
}

# 25,000 each of awards, releases and transfers, which are closed and then replayed.
moves_and_closeout() {
  awk 'BEGIN {
    print "contract fee 10% contractor_share 25%"
    print "fund design 25,000 excludes weather"
    print "fund general 0"
    for (i = 0; i < 25000; i++) print "budget line" i " 2"
    print "cost rock 5,000 weather"
    print "cost storm 60,000 weather"
    for (i = 0; i < 25000; i++) {
      print "award line" i " 1"
      print "release spare" i " 1 from buyout to general"
      print "transfer top-up" i " 1 from design to general"
    }
    print "close final"
    print "reclassify rock site_condition"
  }' > job

  "$PROGRAM" job > out
  grep -Eq '^final .* general fund 45,000\.00; contractor -45,000\.00$' out
  grep -Eq '^  Absorbed by the contractor +15,000\.00$' out
  grep -Eq '^Final savings +0\.00$' out
  test "$(grep -Fc 'nobody (1.00 short)' out)" = 5000
}

# 100,000 costs that name their fund, which a reclassification then frees for them.
named_funds() {
  awk 'BEGIN {
    print "contract fee 10% contractor_share 25%"
    print "fund design 100,000"
    print "fund general 60,000"
    print "cost rock 60,000 site_condition from general"
    for (i = 0; i < 100000; i++) print "cost clash" i " 1 design_gap from general"
    print "reclassify rock approved_scope"
  }' > job

  "$PROGRAM" job > out
  grep -Eq '^design .* 40,000\.00 +60,000\.00$' out
  grep -Eq '^general .* 60,000\.00 +0\.00$' out
  test "$(grep -Ec 'now +general fund 1\.00$' out)" = 60000
}

# 50,000 refunds that top up the savings fund, each followed by a cost that takes some back.
refunds() {
  awk 'BEGIN {
    print "contract fee 10% contractor_share 25%"
    print "fund design 100,000 excludes weather"
    print "fund general 0"
    print "savings to general"
    for (i = 0; i < 50000; i++) {
      print "cost extra" i " 3 approved_scope"
      print "credit refund" i " 2 sub_default from extra" i
      print "cost redo" i " 1 sub_default"
    }
    print "reclassify redo0 rework"
  }' > job

  "$PROGRAM" job > out
  grep -Eq '^design .* 1\.00 +99,999\.00$' out
  grep -Eq '^general +0\.00 +50,001\.00 +0\.00 +0\.00 +50,001\.00$' out
}

for job in approvals moves_and_closeout named_funds refunds; do
  echo "$job"  # The last name that's printed is the job that failed.
  "$job"
done
