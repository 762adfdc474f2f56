# A small clinic, part of the way through the job.
contract fee 4% contractor_share 25%

budget sitework      400,000
budget concrete    1,200,000
budget steel         900,000
budget finishes      500,000
allowance stone      150,000
allowance signs       30,000
fund design           60,000 excludes buyout site_condition weather rework negligence
fund general         120,000 excludes rework negligence
savings to general

award sitework       415,000
award concrete     1,160,000
award steel          930,000 escalation
settle stone         172,500
cost rock            110,000 site_condition
cost duct-clash       42,000 design_gap
cost storm            55,000 weather
cost slab-repour      18,250.40 rework
cost generator        64,000 unapproved_scope
credit no-canopy      25,000 approved_scope from steel

# The owner agrees that the rock was outside the contract.
reclassify rock approved_scope
