test "only a time's seconds may be 60" {
  written = each(
    "2027-01-06T08:60:00Z",
    "2027-01-06T08:00:61Z",
    "2027-01-06T08:00:600Z",
    "2027-01-06T08:00:00+01:60",
    "2027-01-06T08:00+01:60",
  )
  expect parse(written) is none
}
