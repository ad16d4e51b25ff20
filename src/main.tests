// These tests run the real main on a simulated machine.
import server/scenarios { CommandResult, main_host, read_file, run_command, write_file }
import ./helpers { Rows }
import ./shipping

const example: [(Str, [u8])] = embed "../example/"
const example_report: [u8] = embed "../test/example.out"

// Runs a test's commands on a machine that has the example in the folder "in".
fn with_example(scene: fn()) {
  scenarios.run(main, autostart: false, () => {
    for (name, contents) in example { write_file("in/{name}", contents) }
    scene()
  })
}

fn refused(message: Str) -> CommandResult {
  CommandResult { exit_code: 2, stderr: "reconcile: {message}\n" }
}

// Runs the command on a folder that has just these rows.
fn expect_run(rows: Rows, options: Str, expected: CommandResult) {
  scenarios.run(main, autostart: false, () => {
    for sheet, text in rows.sheets().texts { write_file("in/{sheet.file_name()}", text) }
    expect run_command("in --as-of 2027-01-08 {options}") == expected
  })
}

fn expect_export(rows: Rows, choice: Str, expected: CommandResult) {
  expect_run(rows, "--csv {choice}", expected)
}

fn expect_summary(rows: Rows, exit_code: u8, line: Str) {
  header =
    "Part,Status,First short,By,Really short,In transit,Disputed,Changes,Warnings,Last agreed"
  expect_export(rows, "summary", CommandResult { exit_code, stdout: "{header}\n{line}\n" })
}

fn expect_plan(rows: Rows, exit_code: u8, lines: Str) {
  header = "Part,Ship on,Freight,Quantity,Supplier total,Needed,Really needed,Not promised"
  expect_export(rows, "plan", CommandResult { exit_code, stdout: "{header}\n{lines}\n" })
}

fn expect_only_warning(rows: Rows, warning: Str) {
  stdout = "Part,Warning\nP,\"{warning}\"\n"
  expect_export(rows, "warnings", CommandResult { exit_code: 0, stdout })
}

const usual_terms = "P,2026-09-01,3,10"

// Gives P the usual terms, and puts a first truck before these rows: A, whose 100 have arrived.
fn Rows.after_first_truck(self) -> Rows {
  Rows {
    ..self,
    parts: usual_terms,
    shipments: "P,A,2026-12-01,100,\n{@shipments}",
    receipts: "P,A,2026-12-04,100\n{@receipts}",
  }
}

// The report, the options and the exit code

test "the example's report tells real shortages from disputes and goods in transit" with scenarios {
  with_example(() => {
    expected = example_report.utf8_lossy()
    expect run_command("in --as-of 2027-01-08") == CommandResult { exit_code: 1, stdout: expected }
  })
}

test "the report warns of a canceled truck, and leaves out the empty tables" with scenarios {
  rows = Rows {
    shipments: "P,B,2027-01-07,150,\nP,,2027-01-07,100,",
    demand: "P,2027-01-08,2027-01-15,60,",
    promises: "P,2027-01-04,2027-W02,180,",
    resets: "manufacturer,2026-12-31,P,,",
  }.after_first_truck()

  expect_run(rows, "", CommandResult {
    exit_code: 0,
    stdout: """
      As of 2027-01-08

      Part  Status   First short  By  Really short  In transit  Disputed  Changes  Warnings  Last agreed
      P     covered                                          0         0        0         1  A

      == P ==
      Covered to the end of the manufacturer's schedule, 2027-01-15.
      Last agreed at shipment A of 2026-12-01, on a total of 100.
      Warning: Shipment B is taken as canceled.

      Totals                 Own count  Resets  Since 2026-09-01  Since last agreed
      Supplier shipped             100       0               100                  0
      Manufacturer received          0     100               100                  0

      Schedules, counted from the last agreement:
      Date        Required  Promised  Expected  Balance
      2027-01-08                             0
      2027-01-15        60        80        80       20

      Shipping plan:
      Ship on     Freight  Quantity  Supplier total  Needed      Really needed  Not promised
      2027-01-12  normal         60             160  2027-01-15  2027-01-15                0

      """,
  })
}

test "--part chooses the parts, and a covered one exits with 0" with scenarios {
  with_example(() => {
    outcome = run_command("in --as-of 2027-01-08 --part CLIP")
    expect outcome.exit_code == 0
    expect outcome.stdout.contains("CLIP") and not outcome.stdout.contains("HINGE")
    expect run_command("in --as-of 2027-01-08 --part NUT")
      == refused(`the part "NUT" isn't in parts.csv`)
  })
}

test "--part can be repeated, and the soonest shortage still comes first" with scenarios {
  rows = Rows {
    parts: ["SPARE", "LATER", "OTHER", "SOONER"].map(part => "{part},2026-09-01,3,10\n").join(""),
    demand: """
      LATER,2027-01-08,2027-01-13,7,
      OTHER,2027-01-08,2027-01-11,9,
      SOONER,2027-01-08,2027-01-12,5,
      """,
  }

  expect_export(rows, "summary --part LATER --part SPARE --part SOONER", CommandResult {
    exit_code: 1,
    stdout: """
      Part,Status,First short,By,Really short,In transit,Disputed,Changes,Warnings,Last agreed
      SOONER,short,2027-01-12,5,2027-01-12,0,0,0,1,
      LATER,short,2027-01-13,7,2027-01-13,0,0,0,1,
      SPARE,no demand,,,,0,0,0,0,

      """,
  })
}

test "changed demand alone exits with 1" with scenarios {
  with_example(() => {
    write_file(
      "in/demand.csv",
      "part,issued,date,total\nCLIP,2027-01-07,2027-01-12,9\nCLIP,2027-01-08,2027-01-12,8",
    )
    expect run_command("in --as-of 2027-01-08").exit_code == 1
  })
}

// The exported tables

test "--csv prints one table for every part" with scenarios {
  with_example(() => {
    expect run_command("in --as-of 2027-01-08 --csv differences") == CommandResult {
      exit_code: 1,
      stdout: """
        Part,Shipment,Date,Shipped,Received,Gap,Reason,Due
        BRACKET,B-103,2027-01-04,500,480,20,counted short,
        BRACKET,B-104,2027-01-07,400,0,400,in transit,2027-01-11
        HINGE,H-302,2026-12-21,300,250,50,counted short,
        CLIP,C-202,2027-01-07,1000,0,1000,in transit,2027-01-11

        """,
    }

    expect run_command("in --as-of 2027-01-08 --csv summary").stdout
      .contains("\nBRACKET,short,2027-01-14,20,2027-01-19,400,20,1,0,B-102\n")
    expect run_command("in --as-of 2027-01-08 --csv schedules").stdout
      .contains(`"BRACKET","2027-01-19","1500","1400","1380","-120"`)
    expect run_command("in --as-of 2027-01-08 --csv warnings").stdout
      == "Part,Warning\nHINGE,\"The supplier's promises end on 2027-01-15, before the shortage.\"\n"
  })
}

test "each difference is exported with its reason, in the supplier's order" with scenarios {
  rows = Rows {
    shipments: """
      P,B,2026-12-07,200,
      P,C,2026-12-08,300,
      P,D,2026-12-09,400,
      P,E,2026-12-10,500,
      P,,2026-12-16,495,
      P,F,2027-01-07,595,
      """,
    receipts: """
      P,B,2026-12-10,190
      P,C,2026-12-11,295
      P,D,2026-12-14,395
      P,D,2026-12-15,495
      P,X,2026-12-16,502
      P,,2026-12-17,499
      """,
  }.after_first_truck()

  expect_export(rows, "differences", CommandResult {
    exit_code: 0,
    stdout: """
      Part,Shipment,Date,Shipped,Received,Gap,Reason,Due
      P,B,2026-12-07,100,90,10,counted short,
      "P","C","2026-12-08","100","105","-5","counted over",""
      "P","D","2026-12-09","100","200","-100","received more than once",""
      "P","X","2026-12-16","0","7","-7","not in supplier's books",""
      "P","","2026-12-17","0","-3","3","manufacturer's correction",""
      P,E,2026-12-10,100,0,100,overdue,2026-12-14
      "P","","2026-12-16","-5","0","-5","supplier's correction",""
      P,F,2027-01-07,100,0,100,in transit,2027-01-11

      """,
  })
}

test "changes are exported to the end of the period, and count from the agreement" with scenarios {
  rows = Rows {
    demand: """
      P,2027-01-04,2027-01-04,100,
      P,2027-01-04,2027-01-14,200,
      P,2027-01-04,2027-01-18,300,
      P,2027-01-04,2027-01-19,400,
      P,2027-01-08,2027-01-08,100,
      P,2027-01-08,2027-01-12,200,
      P,2027-01-08,2027-01-18,330,
      P,2027-01-08,2027-01-19,500,
      """,
  }.after_first_truck()

  expect_export(rows, "changes", CommandResult {
    exit_code: 1,
    stdout: """
      Part,Issued,Date,Change,Total was,Total is
      "P","2027-01-08","2027-01-12","+100","0","100"
      "P","2027-01-08","2027-01-14","-100","100","100"
      "P","2027-01-08","2027-01-18","+30","200","230"

      """,
  })
}

test "both schedules count from the last agreement, whatever each side has reset" with scenarios {
  rows = Rows {
    parts: usual_terms,
    shipments: "P,A,2026-09-21,1000,\nP,B,2026-12-14,200,\nP,C,2027-01-07,300,",
    receipts: "P,A,2026-09-24,1000\nP,B,2026-12-17,1200",
    demand: """
      P,2027-01-08,2027-01-12,80,
      P,2027-01-08,2027-01-14,250,
      P,2027-01-08,2027-01-21,400,
      """,
    promises: "P,2027-01-04,2027-W02,450,\nP,2027-01-04,2027-W03,550,",
    resets: "supplier,2026-09-30,P,,\nmanufacturer,2026-12-31,P,,",
    calendar: "2027-01-15,no",
  }

  expect_export(rows, "schedules", CommandResult {
    exit_code: 1,
    stdout: """
      Part,Date,Required,Promised,Expected,Balance
      P,2027-01-08,,,0,
      P,2027-01-11,,,100,
      P,2027-01-12,80,,100,20
      P,2027-01-14,250,250,250,0
      "P","2027-01-21","400","250","250","-150"
      "P","2027-01-22","400","350","350","-50"

      """,
  })
}

// Bad input

test "bad input is refused, with its place and no report" with scenarios {
  with_example(() => {
    expect run_command("none --as-of 2027-01-08")
      == refused("none/parts.csv: no such file or folder")
    expect run_command("in --as-of 2027-02-30").exit_code == 2

    write_file("in/receipts.csv", "part,shipment,date,total\n\u{1b}NUT,N-1,2027-01-04,5")
    expect run_command("in --as-of 2027-01-08")
      == refused("receipts.csv, line 2: the part \"\u{fffd}NUT\" isn't in parts.csv")
  })
}

test "resets in a file whose name has capitals aren't quietly left out" with scenarios {
  with_example(() => {
    write_file("in/Resets.csv", read_file("in/resets.csv") else panic("the example has it"))
    main_host().edit_disk(disk => { _ = disk.files.swap_remove("in/resets.csv") })
    expect run_command("in --as-of 2027-01-08") == refused("in/resets.csv: no such file or folder")
  })
}

test "a pack of 0 is refused, with its place" with scenarios {
  rows = Rows { demand: "P,2027-01-08,2027-01-14,150," }.after_first_truck().with_terms(pack: "0")

  expect_export(rows, "plan", refused("parts.csv, line 2: pack: must be a whole number from 1"))
}

test "a max_packs of 0 is refused, with its place" with scenarios {
  rows =
    Rows { demand: "P,2027-01-08,2027-01-21,220," }.after_first_truck().with_terms(max_packs: "0")

  message = "parts.csv, line 2: max_packs: must be a whole number from 1"
  expect_export(rows, "plan", refused(message))
}

test "a reset with a negative amount is refused, with its place" with scenarios {
  rows = Rows {
    demand: "P,2027-01-08,2027-01-12,200,",
    resets: "manufacturer,2026-12-31,P,-100,",
  }.after_first_truck()

  expect_export(rows, "summary", refused("resets.csv, line 2: amount: can't be negative"))
}

// Releases and year ends

test "a release from before the agreed date is refused until it has counted_on" with scenarios {
  rows = Rows {
    parts: "P,2027-01-01,3,10",
    demand: "P,2027-01-01,2027-01-15,100,",
    promises: "P,2026-12-31,2027-W02,5000,",
  }

  expect_export(
    rows,
    "summary",
    refused(
      "promises.csv, line 2: 2026-12-31 is before the agreed date, so this may be in an older count; give the total as counted from since, 2027-01-01, and put that date under counted_on"
    ),
  )
  expect_summary(
    Rows { ..rows, promises: "P,2026-12-31,2027-W02,60,2027-01-01" },
    1,
    "P,short,2027-01-15,40,2027-01-15,0,0,0,0,",
  )
}

test "a release that runs past a year end needs that reset's amount afterward too" with scenarios {
  rows = Rows {
    parts: usual_terms,
    shipments: "P,A,2026-12-01,950,\nP,B,2027-01-04,1050,",
    receipts: "P,A,2026-12-04,950\nP,B,2027-01-07,100",
    demand: "P,2026-12-21,2026-12-30,1000,\nP,2026-12-21,2027-01-15,100,2027-01-01",
    resets: "manufacturer,2026-12-31,P,,",
  }

  message = "demand.csv, line 3: the reset on 2026-12-31 needs an amount in resets.csv"
  expect_export(rows, "summary", refused(message))
  expect_summary(
    Rows { ..rows, resets: "manufacturer,2026-12-31,P,,1000" },
    1,
    "P,short,2027-01-15,50,2027-01-15,0,0,0,1,B",
  )
}

test "a reset for every part needs no amount if it's from before the agreed date" with scenarios {
  rows = Rows {
    parts: "P,2027-01-01,3,10",
    demand: "P,2026-12-21,2027-01-15,100,2027-01-01",
    resets: "manufacturer,2026-12-31,,,",
  }

  expect_summary(rows, 1, "P,short,2027-01-15,100,2027-01-15,0,0,0,1,")
}

// Agreements and disputes

fn three_trucks_in_december(receipts: Str) -> Rows {
  Rows {
    shipments: "P,A,2026-12-01,100,\nP,B,2026-12-08,200,\nP,C,2026-12-15,300,",
    receipts,
    demand: "P,2027-01-08,2027-01-12,300,",
  }
}

test "a double booking doesn't hide a lost truck when the next one arrives" with scenarios {
  rows = three_trucks_in_december("P,A,2026-12-04,100\nP,A,2026-12-05,200\nP,C,2026-12-18,300")
  expect_summary(rows, 1, "P,disputed,2027-01-12,100,,0,0,0,2,")
}

test "a mistyped number settles by itself, once a double booking is taken off" with scenarios {
  rows = three_trucks_in_december("""
    P,A,2026-12-04,100
    P,A,2026-12-05,200
    P,,2026-12-07,100
    P,X,2026-12-11,200
    P,C,2026-12-18,300
    """)
  expect_summary(rows, 0, "P,covered,,,,0,0,0,0,C")
}

// A is lost, B arrives, and C is in transit from 2027-01-05. X is nobody's number.
fn unknown_receipt_on(date: Str) -> Rows {
  Rows {
    shipments: "P,A,2026-12-14,100,\nP,B,2027-01-04,200,\nP,C,2027-01-05,300,2027-01-12",
    receipts: "P,X,{date},100\nP,B,2027-01-07,200",
    demand: "P,2027-01-08,2027-01-13,300,",
  }
}

test "a truck in transit that came early under a wrong number doesn't count twice" with scenarios {
  expect_summary(unknown_receipt_on("2027-01-05"), 1, "P,disputed,2027-01-13,100,,100,0,0,3,")
}

test "a wrong number from before any truck in transit left is settled" with scenarios {
  expect_summary(unknown_receipt_on("2027-01-04"), 0, "P,covered,,,,100,0,0,0,B")
}

test "a correction doesn't become a return when its truck is booked again" with scenarios {
  later = each("P,B,2026-12-22,300\nP,,2026-12-23,200", "P,B,2026-12-22,200")
  rows = Rows {
    shipments: "P,B,2026-12-14,200,",
    receipts: "P,B,2026-12-17,200\nP,B,2026-12-18,300\nP,,2026-12-21,200\n{later}",
    demand: "P,2027-01-08,2027-01-15,200,",
  }.after_first_truck()

  expect_summary(rows, 0, "P,covered,,,,0,0,0,0,A")
  expect shipping.plan(rows.assessment()).is_empty()
}

test "an old surplus may be a truck in transit, once it gets any new receipt" with scenarios {
  rows = Rows {
    shipments: "P,B,2026-12-14,200,\nP,C,2027-01-07,300,",
    receipts: """
      P,B,2026-12-17,200
      P,B,2026-12-18,300
      P,,2026-12-21,200
      P,B,2027-01-08,200
      """,
    demand: "P,2027-01-08,2027-01-15,300,",
  }.after_first_truck()

  expect_summary(rows, 1, "P,disputed,2027-01-15,100,,100,0,0,2,A")
}

// Cancellations

// B's 100 are entered on 2027-01-07, and the supplier's next row takes them off.
fn taken_off_at_once(demand: Str) -> Rows {
  Rows { shipments: "P,B,2027-01-07,200,\nP,,2027-01-07,100,", demand }.after_first_truck()
}

test "a canceled truck isn't coming, and takes nothing off what has arrived" with scenarios {
  rows = taken_off_at_once("P,2027-01-08,2027-01-08,100,\nP,2027-01-08,2027-01-21,200,")
  expect_summary(rows, 1, "P,short,2027-01-21,100,2027-01-21,0,0,0,2,A")
  expect_plan(rows, 1, "P,2027-01-18,normal,100,200,2027-01-21,2027-01-21,100")
}

test "a return that both sides booked cancels no truck" with scenarios {
  var rows = taken_off_at_once("P,2027-01-08,2027-01-11,100,")
  rows.receipts.add("\nP,,2027-01-06,0")
  expect_summary(rows, 0, "P,covered,,,,100,0,0,0,A")
}

// Warnings

test "promises are warned of before overdue trucks, and those before early receipts"
    with scenarios {
  rows = Rows {
    shipments: "P,A,2026-12-01,100,\nP,B,2027-01-04,200,\nP,C,2027-01-07,300,2027-01-08",
    receipts: "P,A,2026-11-30,100\nP,C,2027-01-06,200",
    demand: "P,2027-01-08,2027-01-08,300,",
  }

  expect_export(rows, "warnings", CommandResult {
    exit_code: 1,
    stdout: """
      Part,Warning
      P,The supplier has issued no promises.
      P,Shipment B was due on 2027-01-07 and has no receipt. It may be late or lost.
      P,Shipment C has a receipt from before it left on 2027-01-07.

      """,
  })
}

test "warnings about shipments change neither the status nor the exit code" with scenarios {
  rows = Rows {
    shipments: "P,A,2027-01-04,100,\nP,B,2027-01-07,200,",
    receipts: "P,B,2027-01-06,100",
    demand: "P,2027-01-08,2027-01-08,100,",
  }

  expect_summary(rows, 0, "P,covered,,,,0,100,0,2,")
}

test "a promise that closed days make too late is warned of" with scenarios {
  rows = Rows {
    demand: "P,2027-01-08,2027-01-15,200,",
    promises: "P,2027-01-04,2027-W02,200,",
    calendar: "2027-01-08,no\n2027-01-11,no\n2027-01-12,no",
  }.after_first_truck()

  expect_only_warning(
    rows,
    "The forecast counts on 100 promised by 2027-01-15, but pickups can bring only 0 by then.",
  )
}

test "the first promise that the trucks can't carry is warned of" with scenarios {
  rows = Rows {
    demand: "P,2027-01-08,2027-01-22,1100,",
    promises: """
      P,2027-01-04,2027-W02,130,
      P,2027-01-04,2027-W03,1100,
      P,2027-01-04,2027-W04,1200,
      """,
  }.after_first_truck().with_terms(pack: "10", max_packs: "1")

  expect_only_warning(
    rows,
    "The forecast counts on 1000 promised by 2027-01-22, but pickups can bring only 80 by then.",
  )
}

// The shipping plan

test "the plan ships each piece on the last day that's in time" with scenarios {
  rows = Rows {
    shipments: "P,B,2027-01-07,200,",
    demand: """
      P,2027-01-08,2027-01-11,200,
      P,2027-01-08,2027-01-12,250,
      P,2027-01-08,2027-01-13,300,
      P,2027-01-08,2027-01-14,360,
      P,2027-01-08,2027-01-18,400,
      """,
    promises: "P,2027-01-04,2027-W02,380,",
  }.after_first_truck()

  expect_plan(rows, 1, """
    P,2027-01-08,normal,100,300,2027-01-12,2027-01-12,100
    P,2027-01-11,normal,60,360,2027-01-14,2027-01-14,60
    P,2027-01-15,normal,40,400,2027-01-18,2027-01-18,20
    """)
}

test "the plan asks for whole packs" with scenarios {
  rows = Rows {
    demand: """
      P,2027-01-08,2027-01-14,150,
      P,2027-01-08,2027-01-15,190,
      P,2027-01-08,2027-01-18,196,
      P,2027-01-08,2027-01-19,197,
      """,
    promises: "P,2027-01-04,2027-W02,300,",
  }.after_first_truck().with_terms(pack: "48")

  expect_plan(rows, 1, """
    P,2027-01-11,normal,96,196,2027-01-14,2027-01-14,96
    P,2027-01-15,normal,48,244,2027-01-19,2027-01-19,0
    """)
}

test "a covered part can have an express row" with scenarios {
  rows = Rows {
    demand: "P,2027-01-08,2027-01-08,600,\nP,2027-01-08,2027-01-11,700,",
    promises: "P,2027-01-04,2027-W01,700,",
  }.after_first_truck()

  expect_plan(rows, 0, """
    P,2027-01-08,express,500,600,2027-01-08,2027-01-08,0
    P,2027-01-08,normal,100,700,2027-01-11,2027-01-11,0
    """)
}

test "the plan covers a dispute, and says when each row is really needed" with scenarios {
  rows = Rows {
    shipments: "P,B,2026-12-14,200,",
    receipts: "P,B,2026-12-17,170",
    demand: """
      P,2027-01-08,2027-01-12,190,
      P,2027-01-08,2027-01-14,250,
      P,2027-01-08,2027-01-18,270,
      """,
  }.after_first_truck()

  expect_plan(rows, 1, """
    P,2027-01-08,normal,20,220,2027-01-12,2027-01-14,20
    P,2027-01-11,normal,60,280,2027-01-14,2027-01-14,60
    P,2027-01-15,normal,20,300,2027-01-18,,20
    """)
}

test "the plan's totals follow the supplier's past and coming resets" with scenarios {
  rows = Rows {
    parts: usual_terms,
    shipments: "P,A,2026-09-21,1000,\nP,B,2026-12-14,200,",
    receipts: "P,A,2026-09-24,1000\nP,B,2026-12-17,1200",
    demand: """
      P,2027-01-08,2027-01-14,50,
      P,2027-01-08,2027-01-15,80,
      P,2027-01-08,2027-01-18,120,
      """,
    promises: "P,2027-01-04,2027-W02,270,",
    resets: """
      supplier,2026-09-30,P,,
      manufacturer,2026-12-31,P,,
      supplier,2027-01-12,P,,
      """,
  }

  expect_plan(rows, 1, """
    P,2027-01-11,normal,50,250,2027-01-14,2027-01-14,50
    P,2027-01-12,normal,30,280,2027-01-15,2027-01-15,10
    P,2027-01-15,normal,40,40,2027-01-18,2027-01-18,40
    """)
}

test "the plan keeps to pickup days and working days" with scenarios {
  rows = Rows {
    demand: """
      P,2027-01-08,2027-01-12,110,
      P,2027-01-08,2027-01-14,130,
      P,2027-01-08,2027-01-15,150,
      P,2027-01-08,2027-01-18,170,
      P,2027-01-08,2027-01-22,200,
      P,2027-01-08,2027-01-25,250,
      """,
    calendar: "2027-01-14,no\n2027-01-22,no",
  }.after_first_truck().with_terms(pickup_days: "tuesday thursday")

  expect_plan(rows, 1, """
    P,2027-01-08,express,30,130,2027-01-12,2027-01-12,30
    P,2027-01-12,normal,70,200,2027-01-15,2027-01-15,70
    P,2027-01-21,normal,50,250,2027-01-25,2027-01-25,50
    """)
}

test "the plan bridges the gap before a truck in transit is due" with scenarios {
  rows = Rows {
    shipments: "P,B,2027-01-07,600,2027-01-18",
    demand: """
      P,2027-01-08,2027-01-14,160,
      P,2027-01-08,2027-01-18,500,
      P,2027-01-08,2027-01-21,660,
      P,2027-01-08,2027-01-25,700,
      """,
    promises: "P,2027-01-04,2027-W02,600,",
  }.after_first_truck()

  expect_plan(rows, 1, """
    P,2027-01-11,normal,60,660,2027-01-14,2027-01-14,60
    P,2027-01-22,normal,40,700,2027-01-25,2027-01-25,40
    """)
}

// The plan's truck limit

test "packs that don't fit leave on the pickups before" with scenarios {
  rows = Rows { demand: "P,2027-01-08,2027-01-21,220," }.after_first_truck()
    .with_terms(pack: "10", max_packs: "5")

  expect_plan(rows, 1, """
    P,2027-01-14,normal,20,120,2027-01-21,2027-01-21,20
    P,2027-01-15,normal,50,170,2027-01-21,2027-01-21,50
    P,2027-01-18,normal,50,220,2027-01-21,2027-01-21,50
    """)
}

test "packs that move back can make another pickup too full" with scenarios {
  rows = Rows {
    demand: "P,2027-01-08,2027-01-21,190,\nP,2027-01-08,2027-01-22,330,",
    promises: "P,2027-01-04,2027-W02,200,",
  }.after_first_truck().with_terms(max_packs: "100")

  expect_plan(rows, 1, """
    P,2027-01-15,normal,30,130,2027-01-21,2027-01-21,0
    P,2027-01-18,normal,100,230,2027-01-21,2027-01-21,30
    P,2027-01-19,normal,100,330,2027-01-22,2027-01-22,100
    """)
}

test "packs move back by pickup days, past a holiday" with scenarios {
  rows = Rows {
    demand: "P,2027-01-08,2027-01-29,300,",
    promises: "P,2027-01-04,2027-W02,300,",
    calendar: "2027-01-21,no",
  }.after_first_truck().with_terms(pack: "48", pickup_days: "tuesday thursday", max_packs: "2")

  expect_plan(rows, 0, """
    P,2027-01-14,normal,48,148,2027-01-29,2027-01-29,0
    P,2027-01-19,normal,96,244,2027-01-29,2027-01-29,0
    P,2027-01-26,normal,96,340,2027-01-29,2027-01-29,40
    """)
}

test "a spread plan's totals and dates are those of its own rows" with scenarios {
  rows = Rows {
    shipments: "P,B,2026-12-14,200,",
    receipts: "P,B,2026-12-17,170",
    demand: "P,2027-01-08,2027-01-21,240,",
    resets: "supplier,2027-01-15,P,,",
  }.after_first_truck().with_terms(max_packs: "25")

  expect_plan(rows, 1, """
    P,2027-01-14,normal,20,220,2027-01-21,2027-01-21,20
    P,2027-01-15,normal,25,245,2027-01-21,2027-01-21,25
    P,2027-01-18,normal,25,25,2027-01-21,,25
    """)
}

test "a pickup that's exactly full stays as it is" with scenarios {
  rows = Rows {
    demand: "P,2027-01-08,2027-01-14,150,\nP,2027-01-08,2027-01-15,190,\nP,2027-01-08,2027-01-18,196,\nP,2027-01-08,2027-01-19,197,",
    promises: "P,2027-01-04,2027-W02,300,",
  }.after_first_truck().with_terms(pack: "48", max_packs: "2")

  expect_plan(rows, 1, """
    P,2027-01-11,normal,96,196,2027-01-14,2027-01-14,96
    P,2027-01-15,normal,48,244,2027-01-19,2027-01-19,0
    """)
}

test "a blank max_packs is no limit" with scenarios {
  rows = Rows { demand: "P,2027-01-08,2027-01-21,220," }.after_first_truck().with_terms(pack: "10")

  expect_plan(rows, 1, "P,2027-01-18,normal,120,220,2027-01-21,2027-01-21,120")
}

// A truck holds 50, and B took the supplier's total from 100 to `total` today.
fn shipped_today(total: Int, demand: Str) -> Rows {
  Rows { shipments: "P,B,2027-01-08,{total},", demand }.after_first_truck()
    .with_terms(pack: "10", max_packs: "5")
}

test "a truck that has left full today isn't filled again" with scenarios {
  rows = shipped_today(150, "P,2027-01-08,2027-01-11,200,")
  expect_plan(rows, 1, "P,2027-01-08,express,50,200,2027-01-11,2027-01-11,50")
}

test "what has left today takes room in whole packs, and only today" with scenarios {
  rows = shipped_today(125, "P,2027-01-08,2027-01-11,200,\nP,2027-01-08,2027-01-14,255,")
  expect_plan(rows, 1, """
    P,2027-01-08,express,60,185,2027-01-11,2027-01-11,60
    P,2027-01-08,normal,20,205,2027-01-11,2027-01-11,20
    P,2027-01-11,normal,50,255,2027-01-14,2027-01-14,50
    """)
}

test "a truck that's canceled today takes no room on today's pickup" with scenarios {
  var rows = shipped_today(150, "P,2027-01-08,2027-01-11,150,")
  rows.shipments.add("\nP,,2027-01-08,100,")
  expect_plan(rows, 1, "P,2027-01-08,normal,50,150,2027-01-11,2027-01-11,50")
}
