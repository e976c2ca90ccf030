# Reviews

## 2027-01-07, at c44566b: no bug found
Tried on the built server and Postgres, with the database's clock shifted where a date mattered:
- **Billing days.** 500 days of random moves, charges, top-ups and bookings on six plans, through two
  servers and restarts, against a separate model. That crossed short months and a leap day.
- **Races and failures.** 24 callers moving, charging, topping up and removing members across
  midnight. 2,000 events while a server was killed and the database's connections were cut. Racing for
  the last filter and the last member. Every total was right.
- **Strangers and repeats.** Another holder, staff, no token and a meter's key on the new route.
  Repeated event ids, references and idempotency keys. A key whose maker changed their password.
- **Odd input.** Days, ids, names, traits and queries with NULs, quotes and emoji, and about 80 odd
  conditions. Each worked or got a 4xx. 100 slow filters took under 40 ms an event.
- **Size.** 20,000 plans due at once were reset within 30 s, and one that was locked held up no other.
  A holder who flooded their own 200-quota plan didn't delay another's events.
- **Upgrading** from the build before moves kept the plan as it was. The two builds served together as
  README.md says.

### For the owner to decide
NOTES.md or README.md names each of these, so none counts as a bug. Each was seen, and could hurt.
1. **Moving to an earlier day can nearly double a cycle, with no more data.** On 15 January, a move
   from 15 to 14 got 204 and put the next reset on 14 March, so one allowance has to last 58 days. A
   holder who reads the ticket would expect 14 February, and the 204 gives no warning. This is the
   open question in NOTES.md. Should the reset come sooner, or the longer cycle get more data?
2. **A holder can put a reset off for ever.** An operator topped up an allowance of 1,000 by 100, and
   booked a limit of 0 from 15 February. The holder moved the day every 26 days. A year later the plan
   was still in cycle 1, and an event of 1,050 was charged. Staff can't move the day back, and any
   billing that follows the cycle would never happen. Should a cycle have a longest length?
3. **Some usage is neither charged nor kept.** An event with `"country": ""` or a new trait gets 400.
   If two meters both use the id `1001` for different events, the second gets 409 `id_reused`. Support
   sees none of these. Should they be kept, and should ids belong to a meter?
4. **A meter's key outlasts its maker.** It still charged after its maker was dismissed. Also, an
   admin's session can make any new account an operator without a password, and that account can then
   make a key with its own. So a stolen session can leave a key that charges any member.
5. **An operator who holds a plan can top it up.** One gave their own allowance 10^12 bytes, and
   nothing in the list of top-ups says who did. Should another operator have to do that?
6. **One locked plan can stall the others.** With a plan's row locked by hand for 8 s and 100 of its
   events waiting, even a read of another plan took 7 s.
7. **A read at midnight can show a reset that never happens.** With a move from 10 to 20 held up across
   midnight, the plan showed cycle 3 and no usage, and then cycle 2 with its old usage. Nothing wrong
   was stored, but rule 15 in NOTES.md doesn't hold for that moment.

## 2027-01-07, at 373c1e2: one bug
### Bug: staff can't find an account whose name is an email address
- **Input.** `POST /signup` with the name `ann@example.com` gets 200. As the admin, then send
  `GET /accounts?name=ann@example.com`.
- **The right answer** is 200 with her account, as for the name `ann`. She can log in and hold a plan,
  and a second sign-up with her name gets 409 `taken`. README.md gives staff this lookup, and neither
  it nor NOTES.md leaves out any name. A name that staff can never find shouldn't be accepted.
- **What it did.** 404 `it wasn't found`, as for a name that nobody has. It's the same with `%40`, after
  she's sold a plan, and for `sam@example.com` as support, operator or admin. `tam@home` and `tam@` fail
  too, while `@tam` and an address in ADMIN_NAME are found. The accounts that fail are shown as
  `"unconfirmed": true` at sign-up, and no route confirms one.
- **The harm.** No other route gives staff the id for a name. So unless they already have the id, they
  can't sell that customer a plan, or look up her plans to explain a cut-off. Nor can an admin dismiss
  such an operator or admin, who keeps every family's records.

### What else was tried
This looked where the review above didn't, on two built servers and Postgres. All of it was right.
- **What filters mean.** 10,000 events under 1,600 random conditions, with tied priorities and missing
  traits, against a separate evaluator. Each of 1,008 pairings of operands and operators got 400, or
  was saved and then judged events with and without its traits.
- **Keys and sessions.** Revoking a key while 16 callers used it took 16 ms, and no later event got in.
  Also logging out, a new password, names that differ in case or accents, a `role` in a sign-up, and a
  lowered operator's repeat under an idempotency key.
- **Another plan's ids.** Its members, quotas and top-ups, in the paths and bodies of a holder's own
  plan, even where one holder has both. A PATCH that's half valid saved nothing.
- **Races.** 16 callers moving pools inside each other, adding and removing members, charging and
  reading. Each read added up, and paging listed each event once. Each of 1,500 event ids that were
  sent to two plans at once was charged to one.
- **Size.** With 2 million events and 200,000 top-ups put in one plan by SQL, its searches took about
  0.3 s at most, and a charge or a top-up about 5 ms. A page of 100 refusals by 200 levels took under 1 s.
- **A backup,** restored to a new database, kept a moved day, a top-up and a booking, and knew repeats.

### For the owner to decide
These follow from NOTES.md or README.md, so they aren't bugs. Each was seen, and none is listed above.
1. **A holder can dodge usage that a meter hasn't posted yet.** Ann removed Tam's cap, and a late event
   of 900 was refused with `no_cap`. She put the cap back, and Tam still had all 1,000 of the allowance.
   The 900 stayed refused when it was sent again. Do meters ask before data flows, or report after?
2. **One slip with a filter changes every plan's outcomes, with no warning.** A filter for `video`,
   which only one plan had, was saved without `allow_unsold`, and another plan's video was refused.
   Deleting the last counting filter got 204, and 10^9 bytes were then `not_counted`. Both outcomes
   stood after the filters were mended. Should such a change have to be confirmed?
3. **Only the holder can stop one member.** An admin got 404 for removing a member or lowering a cap,
   and 409 `not_empty` for removing the allowance. There's no password reset or change of holder, so
   once a holder loses their password, staff can only cut the whole allowance. Should they do more?

## The owner's answers to both reviews
The bug is fixed. So are the first review's questions 1 and 2, the stolen session in its question 4, and
deleting the last counting filter in the second's question 2. Meters ask before data flows, which
answers the second's question 1. The owner accepts the rest as it stands.
