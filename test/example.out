As of 2027-01-08

Part     Status    First short  By  Really short  In transit  Disputed  Changes  Warnings  Last agreed
BRACKET  short     2027-01-14   20  2027-01-19           400        20        1         0  B-102
HINGE    disputed  2027-01-18   30                         0        50        0         1  H-301
CLIP     covered                                        1000         0        0         0  C-201

== BRACKET ==
Runs short on 2027-01-14, by 20. If the higher count is right, it still does on 2027-01-19, by 100.
Last agreed at shipment B-102 of 2026-12-14, on a total of 1500.

Totals                 Own count  Resets  Since 2026-09-01  Since last agreed
Supplier shipped            1400    1000              2400                900
Manufacturer received        480    1500              1980                480

Differences since the last agreement:
Shipment  Date        Shipped  Received  Gap  Reason         Due
B-103     2027-01-04      500       480   20  counted short
B-104     2027-01-07      400         0  400  in transit     2027-01-11

Demand changed inside the no-change period:
Issued      Date        Change  Total was  Total is
2027-01-08  2027-01-14    +100        800       900

Schedules, counted from the last agreement:
Date        Required  Promised  Expected  Balance
2027-01-08       400                 480       80
2027-01-11       400                 880      480
2027-01-12       700                 880      180
2027-01-14       900                 880      -20
2027-01-15       900      1400      1380      480
2027-01-19      1500      1400      1380     -120
2027-01-21      1500      1900      1880      380
2027-01-22      1800      1900      1880       80

Shipping plan:
Ship on     Freight  Quantity  Supplier total  Needed      Really needed  Not promised
2027-01-11  normal         20            1420  2027-01-14  2027-01-19               20
2027-01-15  normal        600            2020  2027-01-19  2027-01-19              120
2027-01-18  normal        300            2320  2027-01-22  2027-01-22                0

== HINGE ==
Runs short on 2027-01-18, by 30. If the higher count of what has arrived is right, it's covered.
Last agreed at shipment H-301 of 2026-09-14, on a total of 300.
Warning: The supplier's promises end on 2027-01-15, before the shortage.

Totals                 Own count  Resets  Since 2026-09-01  Since last agreed
Supplier shipped             300     300               600                300
Manufacturer received          0     550               550                250

Differences since the last agreement:
Shipment  Date        Shipped  Received  Gap  Reason         Due
H-302     2026-12-21      300       250   50  counted short

Schedules, counted from the last agreement:
Date        Required  Promised  Expected  Balance
2027-01-08       250                 250        0
2027-01-15       250       600       550      300
2027-01-18       580       600       550      -30

Shipping plan:
Ship on     Freight  Quantity  Supplier total  Needed      Really needed  Not promised
2027-01-15  normal        330             630  2027-01-18  2027-01-18               30

== CLIP ==
Covered to the end of the manufacturer's schedule, 2027-01-18.
Last agreed at shipment C-201 of 2026-12-15, on a total of 2000.

Totals                 Own count  Resets  Since 2026-09-01  Since last agreed
Supplier shipped            3000       0              3000               1000
Manufacturer received          0    2000              2000                  0

Differences since the last agreement:
Shipment  Date        Shipped  Received   Gap  Reason      Due
C-202     2027-01-07     1000         0  1000  in transit  2027-01-11

Schedules, counted from the last agreement:
Date        Required  Promised  Expected  Balance
2027-01-08         0      1000         0        0
2027-01-11         0      1000      1000     1000
2027-01-12      1000      1000      1000        0
2027-01-15      1000      2000      2000     1000
2027-01-18      1800      2000      2000      200

Shipping plan:
Ship on     Freight  Quantity  Supplier total  Needed      Really needed  Not promised
2027-01-15  normal        800            3800  2027-01-18  2027-01-18                0
