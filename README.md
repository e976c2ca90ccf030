# Family Plan Quota Trees

This is an HTTP service that charges a mobile operator's family plans for the data that they use. It
keeps everything in Postgres.

A family shares its data in layers. Its plan has one tree for each *allowance* that it was sold, such
as `domestic` or `roaming`. The operator's staff set the limit at the tree's root. Below that, the
plan's *holder* arranges *pools*, and gives each member a *cap*. Pools and caps are both called
*quotas*.

A network *meter* posts an event before a member's data flows, and staff's *filters* decide which
allowance pays for it, if any. The charge goes to the member's cap and to every pool above it. If any
of those lacks headroom, the whole charge is refused, and the data isn't delivered. Usage is cleared
on each plan's billing day.

NOTES.md has the rules that must always hold, and the finer ones that aren't given here.

## Running it
Build it, and start it on a development database:

    stet build
    ADMIN_NAME=admin ADMIN_PASSWORD='choose a password' kit/bin/with-database tmp/main

To use a database of your own, on Postgres 14 or later, set DATABASE_URL and run `tmp/main` by itself.
The server makes its own tables, and any number of copies can share them. It listens on
127.0.0.1:8080, unless you set HOST or PORT. If an older build has used the database, read
[Upgrading](#upgrading) first.

### An example
Run this in another shell, while the database is still empty. It needs curl and Python. The comments
that begin with `>` show the answers that matter.

```sh
api() { curl -s -X "$2" "127.0.0.1:8080$3" -H "Authorization: Bearer $1" ${4:+--json} ${4:+"$4"}; echo; }
field() { python3 -c "import json, sys; print(json.load(sys.stdin)['$1'])"; }
rows() { python3 -c "import json, sys; [print(*map(row.get, sys.argv[2:])) for row in json.load(sys.stdin)['$1']]" "$@"; }

admin=$(curl -s 127.0.0.1:8080/login --json '{"name":"admin","password":"choose a password"}' | field token)
signup=$(curl -s 127.0.0.1:8080/signup --json '{"name":"ann","password":"a password for ann"}')
ann=$(echo "$signup" | field token)

# Staff sell Ann a plan of 1,000 bytes, say what counts, and give a meter its key.
api $admin POST /plans '{"holder_id":"'$(echo "$signup" | field id)'","billing_day":15}'
api $admin PUT /plans/1/allowances/domestic '{"limit_bytes":1000}'
api $admin POST /filters '{"name":"Free music","priority":1,"condition":"category = \"music\"","effect":"exclude"}'
api $admin POST /filters '{"name":"The rest","priority":2,"condition":"true","effect":"count","allowance":"domestic"}'
api $admin POST /meters '{"name":"North"}'
meter=$(api $admin POST /meters/1/keys '{"password":"choose a password"}' | field key)

# Ann adds Tam, and puts his cap of 500 in a pool of 300. The root is quota 1, and the pool is 2.
api $ann POST /plans/1/members '{"name":"Tam"}'
api $ann POST /plans/1/pools '{"parent_id":1,"name":"Teens","limit_bytes":300}'
api $ann POST /plans/1/caps '{"parent_id":2,"member_id":1,"limit_bytes":500}'

# Tam's first event is charged, and sending it again charges nothing more.
api $meter POST /events '{"id":"e1","member_id":1,"bytes":200,"traits":{"roaming":false}}'
# > {"outcome":"charged","is_repeat":false}
api $meter POST /events '{"id":"e1","member_id":1,"bytes":200,"traits":{"roaming":false}}'
# > {"outcome":"charged","is_repeat":true}

# The next fits his cap but not the pool, so it's refused. Music is still free.
api $meter POST /events '{"id":"e2","member_id":1,"bytes":200,"traits":{"roaming":false}}'
# > {"outcome":"refused","reason":"no_headroom","is_repeat":false}
api $meter POST /events '{"id":"e3","member_id":1,"bytes":200,"traits":{"roaming":false,"category":"music"}}'
# > {"outcome":"not_counted","is_repeat":false}

# Ann sees that Tam's cap has 300 left, but that the pool lets him use only 100.
api $ann GET /plans/1 | rows quotas name used_bytes remaining_bytes available_bytes
# > domestic 200 800 800
# > Teens 200 100 100
# > Tam 200 300 100

# Staff see what stopped the refused event.
api $admin GET '/plans/1/events?outcome=refused' | rows items id shortfalls
# > e2 [{'quota_id': 2, 'name': 'Teens', 'limit_bytes': 300, 'top_up_bytes': 0, 'used_bytes': 200}]
```

## Routes
Send a session's token or a meter's key as a bearer token. The roles are `holder`, `support`,
`operator` and `admin`, and each kind of staff may do what those before it may. A route that says
"its holder" is for nobody else. Lists of plans, events, top-ups and meters take `limit` and `after`.
Q is `/plans/:plan/allowances/:name` for an operator, or `/plans/:plan/quotas/:id` for its holder.

| Route | Who | Takes |
|-|-|-|
| `POST /signup`, `POST /login` | anyone | `name`, `password` |
| `POST /logout` | any person | |
| `POST /password` | any person | `password`, `new_password` |
| `GET /accounts` | support | `?name` |
| `PUT /accounts/:id/role` | admin, for anyone else | `role`, and the caller's `password` to any staff role or from `admin` |
| `POST /plans` | operator | `holder_id`, `billing_day` |
| `PUT`, `DELETE /plans/:plan/allowances/:name` | operator | `limit_bytes` for a PUT |
| `GET /plans`, `GET /plans/:plan` | its holder, support | `?holder_id` for the list |
| `PATCH /plans/:plan` | its holder | `billing_day`, `allow_long_cycle` |
| `POST /plans/:plan/members` | its holder | `name` |
| `PATCH`, `DELETE /plans/:plan/members/:id` | its holder | `name` for a PATCH |
| `POST /plans/:plan/pools` | its holder | `parent_id`, `name`, `limit_bytes` |
| `POST /plans/:plan/caps` | its holder | `parent_id`, `member_id`, `limit_bytes` |
| `PATCH`, `DELETE /plans/:plan/quotas/:id` | its holder | any of `parent_id`, `name` and `limit_bytes` for a PATCH |
| `POST Q/top-ups` | operator, its holder | `bytes`, `reference` |
| `DELETE Q/top-ups/:id` | operator, its holder | |
| `GET /plans/:plan/top-ups` | its holder, support | `?cycle` |
| `PUT`, `DELETE Q/next-limit` | operator, its holder | `limit_bytes` for a PUT |
| `GET /plans/:plan/events` | support | `?outcome`, `?member_id`, `?id` |
| `GET /filters`, `GET /meters` | support | |
| `POST /filters`, `PUT /filters/:id` | operator | `name`, `priority`, `condition`, `effect`, `allowance`, `allow_unsold`, and `?allow_uncounted` for a PUT |
| `DELETE /filters/:id` | operator | `?allow_uncounted` |
| `POST /meters` | operator | `name` |
| `GET`, `POST /meters/:id/keys` | operator | the operator's `password` for a POST |
| `DELETE /meters/:id/keys/:key` | operator | |
| `POST /events` | a meter | `id`, `member_id`, `bytes`, `traits` |
| `GET /healthz` | anyone | |

### Accounts and roles
Staff can find any account by its name, ignoring case. In `?name`, write a `+` as `%2B`.

**Warning: a name may be an email address, but nobody checks who owns that address.** Anyone could
have signed up with it, so make sure that it's the right person's account before you sell it a plan
or give it a role.

To dismiss someone, give them the role `holder`. It applies from their next request, and a restart
doesn't undo it, even if ADMIN_NAME names them. That needs no password, unless they're an admin. Any
other change of role gets 400 without your `password`, and 403 `bad_password` with a wrong one.
Guesses are limited.

**Warning: dismissing someone doesn't revoke the meter keys that they made.** A key can charge any
member until it's revoked, so replace each one that they may have kept.

### Events
An event's `traits` are `roaming`, and optionally `category`, `app` and `country`. The reply is a 200
with `is_repeat` and an `outcome`, which is `charged`, `not_counted` or `refused`. A refusal's
`reason` is `no_headroom`, `no_cap` or `member_removed`. If there's no reply, or a 5xx, send the same
event again.

Every event that gets an outcome is kept, with its filter, its `path` of quotas and its `shortfalls`.
Those are the levels that lacked headroom, each with its name, limit, top-ups and usage at the time. A
removed member's refusal has no filter, path or shortfalls.

### Filters
Filters are tried from the lowest `priority` up, and the first that an event passes decides. Its
`effect` is to `count` the event against an `allowance`, or to `exclude` it. An event that passes no
filter isn't counted, so with no filters all data is free. A `condition` tests the traits and `bytes`,
as in `not roaming and category in ("music", "chat")`.

Two checks catch slips. A request can skip either one, and that choice isn't saved.
- If no plan has the filter's allowance, saving it gets 409 `unknown_allowance`. To prepare a new
  product, send `"allow_unsold": true`.
- While some plan has an allowance, its last counting filter can't be deleted, or replaced with one
  that doesn't count against it. That gets 409 `last_filter`, after any 400, 404 or
  `unknown_allowance`. If the data is meant to be free, add `?allow_uncounted=true`.

**Warning: the second check ignores conditions and priorities, so a careless filter can still make
data free,** as when the last one's condition is `false`, or one that excludes everything comes before
it.

**Warning: a careless filter can also cut families off.** Filters apply to every plan, so one that
counts against an allowance that only some plans have refuses the others' events with `no_cap`.
Mending a filter doesn't change the outcomes that it has given.

### Balances, top-ups and booked limits
A plan shows each quota's `limit_bytes`, its `top_up_bytes`, and the `remaining_bytes` of the two
together. Its `available_bytes` is the least that remains from there up to the root.

Whoever sets a quota's limit can also top it up, which gives that one quota more headroom for this
cycle. A top-up's `status` is `live` until it's `withdrawn`, or has `ended` with its cycle or its
quota. A limit and its top-ups can't pass 10^15 together (409 `too_large`). A withdrawal gets 409
`not_live` unless the top-up is live, and 409 `below_usage` if what's left wouldn't cover the usage.

A top-up's `reference` works once in a plan, for ever. Operators share one set of references, and the
holder has another. A new one gets 201. If it's sent again with the same quota and bytes, it gets 200
and adds nothing. Otherwise it gets 409 `reference_reused`.

Whoever sets a limit can book another for the next cycle, too. That's shown as `next_limit_bytes`, and
becomes the limit on the billing day. It may be below this cycle's usage. It outlasts a change of
today's limit, and a later booking replaces it.

### Moving the billing day
A move makes this cycle end on the new day, and never sooner than it would have unmoved. If the reset
is due on 15 January, a move to 20 puts it on 20 January, and a move to 10 puts it on 10 February.
Moving back before 15 January undoes it. Sending the day that the plan already has always gets 204.

**Warning: a longer cycle has no more data.** So a move that would end it more than 14 days after its
unmoved end gets 409 `long_cycle`, with the date in the message. Send `"allow_long_cycle": true` to
skip that check for one request. More than 30 days gets 409 `too_late`, with or without it.

## Upgrading
The server migrates its database as it starts. Once it has, a build from before top-ups or moves won't
start on that database. One that's already serving can go on, with these warnings:
- **Stop any build without top-ups before anyone tops up or books a limit.** It would refuse events
  that a top-up covers, answer 500 for a plan that has used one or is due to end one, and make a reset
  without its bookings.
- A build that has top-ups but can't move a billing day may go on serving. Postgres refuses its reset
  of a moved plan, so its changes to that plan get 500 until this build has made the reset.
- An older build doesn't make the checks that it lacks. Stop it before you rely on `long_cycle`,
  `too_late`, `last_filter` or the password for a staff role.

If the database has no table `charged_total`, the first start adds up its stored events, which takes
about 25 s for each million. The earlier build can serve meanwhile. If stored usage doesn't match
those events, the server stops with "Migration step create_usage_check was rejected".

## What's proved, and what's only tested
`stet prove` checks the proofs, and `stet test --scripts` runs the tests.

These rules are **proved** of the code that changes a plan once it's loaded. Every change first makes
any reset that's due, so "changes nothing" below means nothing apart from that reset.

*Events*
- A counted event adds its bytes to the member's cap and to every pool up to its own allowance's
  root, or changes nothing. It never touches another allowance. It's refused just when the member
  has no cap or some level lacks headroom.
- The first filter that a current member's event passes decides which allowance pays, or that none
  does. An event that fails every counting filter changes no balance.
- The filters that judge an event are read after its plan has been locked.
- Every event that gets an outcome is kept, and one whose id is already kept charges nothing.
- A current member's refusal is kept with its reason, the filter that counted it, and just the levels
  that lacked headroom, each with its name, limit, top-ups and usage.
- A removed member's new event is refused with `member_removed` and kept, with no filter, path or
  shortfalls. It changes no balance, and no other event gets that reason.
- An event's app, category and country change nothing in a plan but which allowance pays, if any.

*Balances and trees*
- No quota is ever used past its limit plus its top-ups, and those two never pass 10^15 together.
- Each quota's usage is always the sum of this cycle's accepted charges against it.
- A cap's `available_bytes` is the largest charge that would be accepted, and a quota's
  `remaining_bytes` is its limit and top-ups less its usage.
- Each allowance is always one tree, with no circles, in which a member has at most one cap. A quota
  never passes to another allowance or member.
- A holder's edits, top-ups, withdrawals and bookings never add, change or remove an allowance's root.

*Top-ups and bookings*
- Each quota's `top_up_bytes` is always the sum of its top-ups from this cycle that haven't been
  withdrawn. Just those have the status `live`.
- A new top-up adds its bytes to the quota that was named, and a withdrawal takes a live one's bytes
  from its own quota. Neither changes anything else in the plan.
- Sending a reference again adds nothing, and succeeds only with the same quota and bytes. Finding the
  earlier top-up is only tested.
- A booking changes nothing in a quota but its `next_limit_bytes`, and no other quota.

*Resets and the billing day*
- A reset clears all usage, ends all top-ups, turns each booking into the limit, and keeps the billing
  day. It never comes before the cycle's end.
- A plan's next reset is always at midnight UTC on its billing day, or on the last day of a month that
  lacks it. Unless the day is moved, it's the first such date after the cycle began.
- However the day is moved, no cycle ends sooner than it would have unmoved, and no two cycles end in
  the same calendar month.
- A move puts the reset on the first of the new billing dates that's still to come and isn't sooner
  than the unmoved reset. It changes nothing else, and sending the same day changes nothing at all.
- However many moves there are, none puts a reset more than 30 days past the unmoved one, or more than
  14 without `allow_long_cycle`. A move is refused just when it would, and then changes nothing. No
  other change puts a reset off.

These are **proved** of the routes that save filters and set roles:
- A counting filter is saved only if the request has `allow_unsold`, or a lookup found a plan with its
  allowance. The lookup itself is only tested.
- Nobody sets their own role, and nobody is made support, an operator or an admin until a password has
  been confirmed. It's only tested that the password is the caller's, and that making an admin a
  holder needs one too.

**Where the proofs stop.**
- They trust that each route locks the right plan and calls the proved code, with the right event,
  quota, top-up, day and time.
- They take it as given that a plan is sold with the right first reset and loaded as it was last
  saved, that only this server has changed it, and that no two quotas ever get the same id.
- They say what a rearrangement can't do, and not that it does what was asked. Nor do they say that a
  valid top-up, withdrawal or booking is accepted.
- They say nothing of a call that panics, which saves nothing.

**Checked at run time.** Before the server saves a change, it checks that no quota is over its limit
plus its top-ups, and that each leads up to a root. Postgres checks these at every commit, whichever
program makes it:
- No quota is over its limit plus its top-ups.
- Each quota's `top_up_bytes` is the sum of its live top-ups. A trigger keeps those sums in
  `top_up_total`, and the check trusts that nobody edits that table.
- No two top-ups in one set have the same reference. None is deleted, restored once it's withdrawn,
  or given another reference, quota, size or cycle.
- Each quota's usage is the sum of this cycle's accepted charges against it. A trigger keeps those
  sums from the events alone, in `charged_total`, and the check trusts that nobody edits that table.
- No two events have the same id, and a kept event is never changed or deleted.
- A plan's cycle only goes up by one, and only once its stored end has come. A move of the billing
  day in one cycle can't be left behind to shorten the next.

**Only tested:**
- Locking, loading and saving, and finding the event that already has an id or the top-up that has a
  reference. Those tests race requests and two real servers, and inject crashes and lost replies.
- Finding a removed member's plan, even as they're being removed, and the 404 for an unknown member.
- That staff find every account by its name.
- That a sold allowance keeps its last counting filter. That's compared with the model below, and
  tested with the last two taken away at once, also through two real servers.
- That an admin is always left. It rests on the library refusing a change whose caller has been
  lowered, and is tested with admins who lower each other at once, also through two real servers.
- That a valid rearrangement is accepted and does what was asked, and that replies show what's stored.
  A plain model is compared with the server as members, quotas, allowances, filters, top-ups and
  bookings come and go, and the billing day moves.
- That moving one plan's billing day leaves other plans alone, and which refusal a move gets.
- Which refusal a top-up, a withdrawal or a booking gets, and that reads, withdrawals and bookings see
  a reset that's due but not yet stored.
- What a filter's condition means, the values that it's given, and the order of the filters.
- That the job makes each reset on time, and that an event which is held up at midnight is dated in
  the cycle that pays for it.
- Who may call each route, and that no reply to a holder depends on an event's app, category or
  country, beyond the allowance that paid, or on another family's usage, names or limits.
