import ./helpers { moment }

test "an epoch is the nearest ten minutes" {
  (time, expected) = each(
    ("2027-01-09T00:04:59.999999Z", "2027-01-09T00:00:00Z"),
    ("2027-01-09T00:05:00Z", "2027-01-09T00:10:00Z"),
    ("2027-01-09T23:56:00Z", "2027-01-10T00:00:00Z"),
    ("1950-04-12T03:14:00Z", "1950-04-12T03:10:00Z"),
  )
  expect Epochs.on_request.nearest(moment(time)) == moment(expected)
}
