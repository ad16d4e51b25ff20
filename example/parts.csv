part,since,transit_days,no_change_days
BRACKET,2026-09-01,3,10
CLIP,2026-09-01,3,10
HINGE,2026-09-01,3,10
