import ./helpers { Rows }

test "a table with no rows still has its header" {
  expect as_csv(:changes, []) == "Part,Issued,Date,Change,Total was,Total is\n"
}

test "a name can't run as a formula, and signed numbers stay numbers" {
  rows = Rows {
    parts: "=P,2026-01-01,3,7",
    demand: "=P,2027-01-04,2027-01-12,5,\n=P,2027-01-08,2027-01-11,5,",
  }

  // The library quotes every cell of a row in which one starts with a sign.
  expect as_csv(:changes, [rows.assessment()]) == """
    Part,Issued,Date,Change,Total was,Total is
    "'=P","2027-01-08","2027-01-11","+5","0","5"
    "'=P","2027-01-08","2027-01-12","-5","5","5"

    """
}
