# Reviews

## 2027-01-07, at c44566b: no bug found
Tried on the built server and Postgres, with the database's clock shifted where a date mattered:
- **Billing days.** 500 days of random moves, charges, top-ups and bookings on six plans, through two
  servers and restarts, against a separate model. That crossed short months and a leap day.
- **Races and failures.** 24 callers moving, charging, topping up and removing members across
  midnight. 2,000 events while a server was killed and the database's connections were cut. Racing for
  the last filter and the last member. Every total was right.
- **Strangers and repeats.** Another holder, staff, no token and a meter's key on the new route.
  Repeated event ids, references and idempotency keys. A key whose maker changed their password.
- **Odd input.** Days, ids, names, traits and queries with NULs, quotes and emoji, and about 80 odd
  conditions. Each worked or got a 4xx. 100 slow filters took under 40 ms an event.
- **Size.** 20,000 plans due at once were reset within 30 s, and one that was locked held up no other.
  A holder who flooded their own 200-quota plan didn't delay another's events.
- **Upgrading** from the build before moves kept the plan as it was. The two builds served together as
  README.md says.

### For the owner to decide
NOTES.md or README.md names each of these, so none counts as a bug. Each was seen, and could hurt.
1. **Moving to an earlier day can nearly double a cycle, with no more data.** On 15 January, a move
   from 15 to 14 got 204 and put the next reset on 14 March, so one allowance has to last 58 days. A
   holder who reads the ticket would expect 14 February, and the 204 gives no warning. This is the
   open question in NOTES.md. Should the reset come sooner, or the longer cycle get more data?
2. **A holder can put a reset off for ever.** An operator topped up an allowance of 1,000 by 100, and
   booked a limit of 0 from 15 February. The holder moved the day every 26 days. A year later the plan
   was still in cycle 1, and an event of 1,050 was charged. Staff can't move the day back, and any
   billing that follows the cycle would never happen. Should a cycle have a longest length?
3. **Some usage is neither charged nor kept.** An event with `"country": ""` or a new trait gets 400.
   If two meters both use the id `1001` for different events, the second gets 409 `id_reused`. Support
   sees none of these. Should they be kept, and should ids belong to a meter?
4. **A meter's key outlasts its maker.** It still charged after its maker was dismissed. Also, an
   admin's session can make any new account an operator without a password, and that account can then
   make a key with its own. So a stolen session can leave a key that charges any member.
5. **An operator who holds a plan can top it up.** One gave their own allowance 10^12 bytes, and
   nothing in the list of top-ups says who did. Should another operator have to do that?
6. **One locked plan can stall the others.** With a plan's row locked by hand for 8 s and 100 of its
   events waiting, even a read of another plan took 7 s.
7. **A read at midnight can show a reset that never happens.** With a move from 10 to 20 held up across
   midnight, the plan showed cycle 3 and no usage, and then cycle 2 with its old usage. Nothing wrong
   was stored, but rule 15 in NOTES.md doesn't hold for that moment.
