import ./testing/clock { moment }

fn reset_after(billing_day: BillingDay, now: Str) -> Text {
  time.format(first(billing_day, moment(now)).resets_at)
}

expect reset_after(15, "2027-03-14T23:59:59Z") == "2027-03-15T00:00:00.000Z"
expect reset_after(15, "2027-03-15T00:00:00Z") == "2027-04-15T00:00:00.000Z"
expect reset_after(1, "2027-12-01T09:00:00Z") == "2028-01-01T00:00:00.000Z"

test "a short month is billed on its last day, and the next on the usual one" {
  expect reset_after(31, "2027-01-31T00:00:00Z") == "2027-02-28T00:00:00.000Z"
  expect reset_after(31, "2027-02-28T00:00:00Z") == "2027-03-31T00:00:00.000Z"
  expect reset_after(30, "2028-02-01T00:00:00Z") == "2028-02-29T00:00:00.000Z"
  expect reset_after(29, "2100-02-01T00:00:00Z") == "2100-02-28T00:00:00.000Z"
}

// Sells a plan, makes each move at noon on its date, and returns the date of the next reset.
fn reset_after_moves(billing_day: BillingDay, sold_on: Str, moves: [(Str, BillingDay)]) -> Text {
  var cycle = first(billing_day, noon(sold_on))
  for (date, day) in moves { cycle.move_day(day, allow_long_cycle: true, now: noon(date)) }
  time.format(cycle.resets_at).trim_suffix("T00:00:00.000Z")
}

fn noon(date: Str) -> Moment { moment("{date}T12:00:00Z") }

test "a move puts a reset off, and never brings it forward" {
  expect reset_after_moves(15, "2026-12-15", [("2027-01-07", 16)]) == "2027-01-16"
  expect reset_after_moves(15, "2026-12-15", [("2027-01-07", 14)]) == "2027-02-14"
  expect reset_after_moves(15, "2026-12-15", [("2027-01-07", 8)]) == "2027-02-08"
  expect reset_after_moves(15, "2026-12-15", [("2026-12-15", 20)]) == "2027-01-20"
  expect reset_after_moves(31, "2027-12-01", [("2027-12-02", 30)]) == "2028-01-30"
}

test "moves don't add up, and can be undone until the cycle's first end has come" {
  away = ("2027-01-07", BillingDay(25))
  expect reset_after_moves(15, "2026-12-15", [away, ("2027-01-07", 20)]) == "2027-01-20"
  expect reset_after_moves(15, "2026-12-15", [away, ("2027-01-14", 15)]) == "2027-01-15"
  expect reset_after_moves(15, "2026-12-15", [away, ("2027-01-18", 19)]) == "2027-01-19"
}

test "once its first end has come, moving back adds a month, which is too late if that's 31 days" {
  expect reset_after_moves(15, "2027-01-15", [("2027-02-07", 25), ("2027-02-15", 15)])
    == "2027-03-15"
  expect reset_after_moves(15, "2026-12-15", [
    ("2027-01-07", 25),
    ("2027-01-15", 15),
  ]) fails error.Error { code: "too_late", .. }
}

test "days that share a short month's last date keep the reset there" {
  day = BillingDay(each(28..=31))
  expect reset_after_moves(30, "2027-01-30", [("2027-02-03", day)]) == "2027-02-28"
}
