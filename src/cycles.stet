// When a plan's billing cycle ends. Days begin at midnight UTC.
import error
import sql { Row }
import time { Date }

pub type BillingDay = Int where 1 <= it <= 31

// A plan's current cycle. `number` starts at 1, and goes up by one at each reset.
pub data Cycle {
  billing_day: BillingDay,
  number: Int,
  resets_at: Moment,
  // What `resets_at` was when the cycle began. It's stored only once the billing day is moved.
  unmoved_end: Moment? = none,
}

pub Cycle is Row {
  number as "cycle"
  unmoved_end as "moved_from"
}

// When the cycle would end if its billing day had never been moved.
pub spec fn unmoved_end(cycle: Cycle) -> Moment { cycle.unmoved_end else cycle.resets_at }

pub spec fn is_late_by_at_most(cycle: Cycle, days: Int) -> Bool {
  cycle.resets_at <= unmoved_end(cycle) + days * 24h
}

// The cycle ends as one of its billing dates begins, and no sooner than it would have unmoved.
// src/store.stet proves that every change keeps this so.
pub spec fn is_on_schedule(cycle: Cycle) -> Bool {
  unmoved_end(cycle) <= cycle.resets_at and any date: Date {
    is_billed_on(cycle.billing_day, date) and cycle.resets_at == date.start_of_day()
  }
}

pub fn first(billing_day: BillingDay, now: Moment) -> Cycle {
  claim result.billing_day == billing_day and result.number == 1 and ends_next(result, now)
  claim is_on_schedule(result) and unmoved_end(result) == result.resets_at

  Cycle { billing_day, number: 1, resets_at: next_reset(billing_day, now) }
}

// However many billing days have passed, one reset catches up with them.
pub fn Cycle.next(self, now: Moment) -> Cycle {
  claim result.billing_day == @billing_day and result.number == @number + 1
  claim ends_next(result, now)
  claim is_on_schedule(result) and unmoved_end(result) == result.resets_at

  // However the new cycle is moved, it ends in a later month than this one did.
  claim every ended: Date {
    every ends: Date {
      if is_on_schedule(self)
          and ended.start_of_day() == @resets_at <= now
          and unmoved_end(result) <= ends.start_of_day() {
        ended.year * 12 + ended.month < ends.year * 12 + ends.month
      }
    }
  }

  Cycle { billing_day: @billing_day, number: @number + 1, resets_at: next_reset(@billing_day, now) }
}

// How many days after its unmoved end a move may make a cycle end. A longer cycle has no more data,
// and it keeps top-ups live and bookings waiting.
const most_days_late = 30
const most_days_late_without_consent = 14

// The cycle never ends before it would have unmoved, or a holder could get a fresh allowance every
// day. That doesn't go by the latest `resets_at`, or each move back would add a month. Fails with
// 409 if the cycle would end too late.
pub fn Cycle.move_day(edit self, billing_day: BillingDay, allow_long_cycle: Bool, now: Moment) {
  spec is_new_day = billing_day != old @billing_day
  spec days_allowed = if allow_long_cycle { 30 } else { 14 }
  claim if fails or not is_new_day { self == old self }
  claim if succeeds and is_new_day {
    is_move(old self, self, billing_day, now) and is_late_by_at_most(self, days_allowed)
  }

  // It's refused only if it would end too late.
  claim if fails {
    is_new_day and any moved: Cycle {
      is_move(old self, moved, billing_day, now) and not is_late_by_at_most(moved, days_allowed)
    }
  }

  if billing_day == @billing_day { return }

  // `next_reset` looks strictly after a moment, and the cycle may end right at its unmoved end. So
  // the search begins an instant before that.
  unmoved_end = @unmoved_end else @resets_at
  resets_at = next_reset(billing_day, max(now, unmoved_end - 1us))
  moved = Cycle { billing_day, number: @number, resets_at, unmoved_end }

  delay = resets_at - unmoved_end
  if delay > most_days_late * 24h {
    fail error.conflict(
      "a reset can't be put off by more than {most_days_late} days in all",
      code: "too_late",
    )
  }

  if delay > most_days_late_without_consent * 24h and not allow_long_cycle {
    fail error.conflict(
      "this cycle's data would have to last until {date_for_message(resets_at)}, so send allow_long_cycle if that's meant",
      code: "long_cycle",
    )
  }

  self = moved
}

// As in 2027-03-01. An error's message can hold numbers, but not a Date or padded text.
fn date_for_message(at: Moment) -> error.Sentence {
  Date { year, month, day } = time.date(at)
  "{year}-{month / 10}{month % 10}-{day / 10}{day % 10}"
}

// Whether the cycle ends at the first midnight after `now` that begins one of its billing dates.
pub spec fn ends_next(cycle: Cycle, now: Moment) -> Bool {
  is_next_reset(cycle.billing_day, now, cycle.resets_at)
}

// Whether `moved` is still the same cycle as `was`, but ends on this billing day.
spec fn is_move(was: Cycle, moved: Cycle, billing_day: Int, now: Moment) -> Bool {
  moved.billing_day == billing_day
    and moved.number == was.number
    and unmoved_end(moved) == unmoved_end(was)
    and ends_when_it_may(moved, now)
}

// Whether it ends on the first billing date that's still to come and isn't before its unmoved end.
pub spec fn ends_when_it_may(cycle: Cycle, now: Moment) -> Bool {
  now < cycle.resets_at and is_on_schedule(cycle) and every date: Date {
    at = date.start_of_day()
    if now.ms() >= time.min_millis and now < at < cycle.resets_at and unmoved_end(cycle) <= at {
      not is_billed_on(cycle.billing_day, date)
    }
  }
}

spec fn is_next_reset(billing_day: Int, now: Moment, at: Moment) -> Bool {
  now < at
    and (any date: Date {
      is_billed_on(billing_day, date) and at == date.start_of_day()
    })
    and every date: Date {
      // The calendar begins with the year 0.
      if now.ms() >= time.min_millis and now < date.start_of_day() < at {
        not is_billed_on(billing_day, date)
      }
    }
}

fn next_reset(billing_day: BillingDay, now: Moment) -> Moment {
  claim is_next_reset(billing_day, now, result)

  next_billing_date(billing_day, time.date(now)).start_of_day()
}

// A month that's too short for the billing day is billed on its last day.
spec fn is_billed_on(billing_day: Int, date: Date) -> Bool {
  date.day == billing_day or date.day == time.days_in_month(date.year, date.month) < billing_day
}

spec fn is_earlier(a: Date, b: Date) -> Bool {
  a.year * 10_000 + a.month * 100 + a.day < b.year * 10_000 + b.month * 100 + b.day
}

fn next_billing_date(billing_day: BillingDay, today: Date) -> Date {
  claim is_earlier(today, result) and is_billed_on(billing_day, result)

  // No billing day is skipped.
  claim every date: Date {
    if is_earlier(today, date) and is_earlier(date, result) { not is_billed_on(billing_day, date) }
  }

  this_month = billing_date_in(today.year, today.month, billing_day)
  if today.day < this_month.day { return this_month }
  if today.month < 12 {
    return billing_date_in(today.year, today.month + 1, billing_day)
  }

  billing_date_in(today.year + 1, 1, billing_day)
}

fn billing_date_in(year: time.Year, month: time.Month, billing_day: BillingDay) -> Date {
  Date { year, month, day: min(billing_day, time.days_in_month(year, month)) }
}
