fn reset_after(billing_day: BillingDay, now: Str) -> Text {
  time.format(first(billing_day, time.parse(now) else panic("not a time")).resets_at)
}

expect reset_after(15, "2027-03-14T23:59:59Z") == "2027-03-15T00:00:00.000Z"
expect reset_after(15, "2027-03-15T00:00:00Z") == "2027-04-15T00:00:00.000Z"
expect reset_after(1, "2027-12-01T09:00:00Z") == "2028-01-01T00:00:00.000Z"

test "a short month is billed on its last day, and the next on the usual one" {
  expect reset_after(31, "2027-01-31T00:00:00Z") == "2027-02-28T00:00:00.000Z"
  expect reset_after(31, "2027-02-28T00:00:00Z") == "2027-03-31T00:00:00.000Z"
  expect reset_after(30, "2028-02-01T00:00:00Z") == "2028-02-29T00:00:00.000Z"
  expect reset_after(29, "2100-02-01T00:00:00Z") == "2100-02-28T00:00:00.000Z"
}
