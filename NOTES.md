# Notes

## Rules that must always hold
1. A charge is recorded against the member and every pool above them, or against none of them. It's
   refused whole if any one lacks headroom.
2. No pool or cap is ever used past its limit plus its live top-ups, whatever races with a charge.
3. An event that fails every counting filter changes no balance.
4. Each pool's usage is the sum of the accepted charges recorded against it this cycle. So only the
   billing day clears it.
5. An event id that's sent twice is charged once.
6. A refused charge is kept, with what stopped it, and changes no balance. That includes a removed
   member's. No kept event is ever changed or deleted.
7. An event is judged by the filters, the tree and the cycle as they all are at one moment, and it's
   dated in the cycle that it counts in.
8. A holder reaches only their own plans, and can't give themselves more data than they bought.
   Nothing that they top up, withdraw or book changes an allowance.
9. A top-up is added once, and gives headroom only to its own quota, in its own cycle. So a quota's
   `top_up_bytes` is always the sum of its live top-ups.
10. A reset is one step: usage is cleared, top-ups end, and each booking becomes the limit and is
    gone. Once it's due, every request sees it and belongs to the new cycle, even if it isn't stored.
    The one exception is a move that got its turn before midnight and is still being saved. A read in
    that moment shows the reset that the move then puts off, and no change is made on that view.
11. Moving the billing day isn't a reset, and changes no balance and no other plan. However it's
    moved, the next reset is on the day that the plan shows, and no calendar month has two. No cycle
    ends before its unmoved end. No move makes one end more than 30 days after that, or more than 14
    unless it says to.
12. Unless it says to, no request saves a filter that counts against an allowance that nobody has, or
    takes away a sold allowance's last counting filter.
13. Only staff see events, since those say which apps a member used, and where.
14. Staff can find every account by its name.
15. No change of role leaves the service without an admin.
16. A session alone can't give anyone the role `support`, `operator` or `admin`, or set an admin's
    role. That takes the caller's password.

## Other rules
### Plans and quotas
- A member needs a cap in each allowance that they may use, and is refused with `no_cap` in any other.
- A pool or a cap may have a larger limit than the pool that holds it. The smaller one then decides.
- A limit can't be lowered so far that it and the live top-ups don't cover what's been used. To stop
  someone now, remove their cap, or cut its limit and top-ups to what they've used.
- Only the holder can stop one member. Staff can only cut the whole allowance.
- Usage stays with the pools that it was recorded against, when a quota is moved or removed. One that's
  added again starts from nothing, so a holder can clear a cap or a pool in mid-cycle, and an operator
  an allowance.
- A pool or an allowance has to be empty to be removed. Removing a member removes their caps. To the
  holder they're then gone, and take none of the plan's places.
- A plan's holder doesn't change, and a plan isn't closed.

### Cycles
- A plan's first cycle runs from its sale to the next billing day, with the full allowance. If several
  billing days pass while the service is down, there's one reset.
- A move or a top-up belongs to the cycle in which it gets its turn at the plan, however little of that
  is left. So a move can't put off a reset that's already due. Nor does it put one on today's
  date, which has already begun.
- A move's days are counted from the unmoved end, and not from the last move. So even a move to a
  sooner date needs `allow_long_cycle` if it's still over 14 days late, and gets `too_late` if it's
  over 30. A plan that an older build put off by more than 30 days keeps its date.
- While a reset is put off, top-ups last longer and bookings wait, even an operator's.
- The cycle after a move is a whole month by the new day. So a move from 31 to 28 in February keeps
  the reset on 28 February, and the next is on 28 March.

### Top-ups and booked limits
- Top-ups and bookings move with their quota, and go when it's removed. An allowance that's removed
  and sold again is a new quota, so a repeat of an old top-up gets 409 `reference_reused` there, and
  withdrawing one gets 404.
- A missing quota's 404 and a root's 403 come before any 409 or repeat. A repeat or a
  `reference_reused` comes before `too_large`.
- The route decides whose references are used. So an operator who holds a plan uses the operators'
  for its allowances, and the holder's for the rest. The holder sees both in the list.
- A top-up doesn't say which operator made it, and an operator may top up a plan that they hold.
- A top-up ignores an `idempotency-key`, since its reference does that job.
- Top-ups are kept for ever, and a plan may have any number. They don't slow its events.

### Events
- An event id is unique to the network, so an event that's sent again through another meter is still
  charged once. Meters have to choose ids that can't collide, such as UUIDs.
- A repeat gets its first outcome for ever, even a refusal, and even after a reset.
- An event is dated when it gets its turn at its plan, and belongs to that cycle. That's usually a
  few milliseconds after it's sent, but a meter's backlog comes out of the cycle in which it's posted.
- A removed member's new events are refused whatever the filters say, and kept in the plan that they
  were on. One that races the removal is judged wholly before it or after it. Past removals don't slow
  a plan's events.
- Some events get no outcome, and are neither charged nor kept: one for a member who never existed or
  was removed before removals were recorded (404 `unknown_member`), one whose id came before with
  another member, size or traits (409 `id_reused`), and one with an unknown or empty trait (400).
- Events are kept for ever, and a refusal by 200 levels with the longest names takes about 100 KB.
- A plan's events take turns. So a backlog for one plan delays the same meter's other events, and a
  plan that's locked for long delays everyone's.

### Filters
- A change to the filters applies from the next event that gets its turn. With the same priority, the
  older filter goes first.
- An allowance counts as sold while any plan has it, even with a limit of 0. Selling one doesn't check
  that a filter counts against it.
- A saved filter goes on working even if no plan has its allowance, but replacing it needs
  `allow_unsold`. A 400 or a 404 comes before 409 `unknown_allowance`.
- A trait that's left out is `null` to a filter. Text is compared exactly by `=` and `in`.
- A filter that names an unknown trait, or compares unlike values, is refused when it's saved.

### Accounts
- Anyone may sign up, but has nothing until they're sold a plan. A session lasts 30 days.
- A name that looks like an email address is shown as `"unconfirmed": true` at sign-up, and no route
  confirms it.
- There's no password reset. If a holder loses their password, nobody can arrange their plan.
- Setting your own role gets 403 `outranked`. That refusal, and the 404 for an unknown account, come
  before any about the password.
- A change of role that needs no password ignores one. If the account is made an admin while that
  request is under way, it gets the 400 for a missing password, and can be sent again.
- If two admins lower each other at once, one succeeds and the other gets a 403.
- A change of role that has a password isn't kept under an idempotency key, so its repeat gets 409
  `already_done`.

### The whole service
- It's a JSON API, with no pages.
- Ids count up across all plans, so a holder can tell roughly how many plans, members, quotas and
  top-ups exist.
- Limits: 50 members and 200 quotas in a plan, 100 filters of 1,000 characters, and 10^15 bytes in an
  event or a limit. A name or a trait has 1 to 100 characters, an allowance's name 1 to 40 lower-case
  letters, digits and hyphens, and an event id or a top-up's reference 1 to 128 visible ASCII
  characters.
