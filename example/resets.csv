side,date
supplier,2026-09-30
manufacturer,2026-12-31
