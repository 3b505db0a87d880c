test "the three questions about a gap differ as the table in gaps.stet says" {
  (gap, expected) = each(
    ("-[", (true, true, true)),
    ("].", (true, true, false)),
    ("(", (false, true, false)),
    ("-\n\n[12]\n", (false, true, true)),
    ("-\n12-\n\n", (false, false, true)),
    ("--", (false, false, false)),
    (",", (false, false, false)),
  )

  expect (joins(gap), may_split(gap), may_interrupt_name(gap)) == expected
}
