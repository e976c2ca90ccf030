// Runs the server beside a plain model of SPEC.md. The model keeps no balances. It keeps lists of
// accepted charges and of top-ups, and adds them up whenever it's asked.
import json { Json }
import random
import time { Date }
import server/scenarios { Reply, TestClient }
import ./counting { Traits }
import ./main { with_server }
import ./tree { Allowance, ByteCount }
import ./testing/clock { restart_at }
import ./testing/families { Family, new_family }
import ./testing/filtering { filter_json }
import ./testing/metering { new_meter, send }
import ./testing/people { admin }
import ./testing/replies { is_conflict }
import ./testing/selling { Handle, TestPlan, bookings }
import ./testing/topping_up { listed, top_up, withdraw }

with scenarios

// ## The model

data Level { allowance: Text, parent: Int?, member: Int? = none, limit: Int, booked: Int? = none }
data Charge { bytes: Int, against: List<Int> }
data Extra { id: Int, reference: Text, is_operators: Bool, level: Int, bytes: Int, status: Text }
data Sent { member: Int, bytes: ByteCount, traits: Traits }

table Condition | text: Str {
  always        | "true"
  is_roaming    | "roaming"
  is_music      | `category = "music"`
  not_music     | `category != "music"`
  is_large      | "bytes > 15 and not roaming"
}

fn Condition.passes(self, sent: Sent) -> Bool {
  match self {
    :always => true
    :is_roaming => sent.traits.roaming
    :is_music => sent.traits.category == "music"
    :not_music => sent.traits.category != "music"
    :is_large => sent.bytes > 15 and not sent.traits.roaming
  }
}

data Filter { id: Int = 0, priority: i32, condition: Condition, allowance: Allowance? }

// What support staff should find out about an event.
data Answer is Json {
  outcome: Text,
  reason: Text? = none,
  filter_id: Int? = none,
  allowance: Text? = none,
  path: List<Int> = [],
  shortfalls: List<Short> = [],
}

data Short is Json { quota_id: Int, limit_bytes: Int, top_up_bytes: Int, used_bytes: Int }

data Model {
  members: List<Int>,
  removed: List<Int> = [],
  levels: Map<Int, Level>,
  filters: List<Filter> = [],
  charges: List<Charge> = [],
  top_ups: List<Extra> = [],
  answers: Map<Text, (Sent, Answer)> = Map(),
  billing_day: Int = 15,
  cycle: Int = 1,
  today: Date = Date { year: 2027, month: 3, day: 1 },
  // The date that this cycle's data was bought to last until.
  bought_until: Date = Date { year: 2027, month: 3, day: 15 },
}

fn model_of(family: Family) -> Model {
  ids = family.plan.shown("id")
  levels = [
    Level { allowance: "domestic", parent: none, limit: 100 },
    Level { allowance: "domestic", parent: family.household, limit: 60 },
    Level { allowance: "domestic", parent: family.teens, member: family.tam, limit: 40 },
    Level { allowance: "domestic", parent: family.teens, member: family.tia, limit: 40 },
    Level { allowance: "domestic", parent: family.household, limit: 70 },
    Level { allowance: "domestic", parent: family.elders, member: family.gus, limit: 90 },
    Level { allowance: "roaming", parent: none, limit: 30 },
    Level { allowance: "roaming", parent: family.roaming, member: family.tam, limit: 20 },
  ]

  Model {
    members: [family.tam, family.tia, family.gus],
    levels: Map.of_pairs(List.filled_by(ids.size, at => (ids[at], levels[at]))),
  }
}

fn Model.used(self, id: Int) -> Int {
  @charges.filter(charge => charge.against.has(id)).sum(charge => charge.bytes)
}

fn Model.topped_up(self, id: Int) -> Int {
  @top_ups.filter(extra => extra.level == id and extra.status == "live").sum(extra => extra.bytes)
}

fn Model.remaining(self, id: Int) -> Int { @levels[id].limit + @topped_up(id) - @used(id) }
fn Model.least_limit(self, id: Int) -> Int { @used(id) - @topped_up(id) }

fn Model.end_top_ups(edit self, test: fn(Extra) -> Bool) {
  for edit extra in @top_ups {
    if extra.status == "live" and test(extra) { extra.status = "ended" }
  }
}

fn Model.remove_levels(edit self, test: fn(Int, Level) -> Bool) {
  ids = @levels.keys().filter(id => test(id, @levels[id]))
  @levels.retain((id, _) => not ids.has(id))
  @end_top_ups(extra => ids.has(extra.level))
}

fn Model.and_above(self, id: Int) -> List<Int> {
  [id] + @and_above(@levels[id].parent else return [id])
}

fn Model.ids_where(self, test: fn(Level) -> Bool) -> List<Int> {
  @levels.keys().filter(id => test(@levels[id]))
}

fn Model.cap(self, member: Int, allowance: Str) -> Int? {
  @ids_where(level => level.member == member and level.allowance == allowance).first()
}

fn Model.root(self, allowance: Str) -> Int? {
  @ids_where(level => level.parent is none and level.allowance == allowance).first()
}

fn Model.is_pool(self, id: Int) -> Bool { @levels.get(id) is some(level) and level.member is none }

fn Model.is_below_root(self, id: Int) -> Bool {
  @levels.get(id) is some(level) and level.parent is not none
}

fn Model.is_empty(self, id: Int) -> Bool { @ids_where(level => level.parent == id).is_empty() }

fn Model.may_save(self, filter: Filter, allow_unsold: Bool) -> Bool {
  allow_unsold or @root(filter.allowance else return true) is not none
}

// Whether some allowance that's sold, and has a filter to count against it, would have none.
fn Model.would_go_uncounted(self, filters: [Filter]) -> Bool {
  @levels.any((_, level) => {
    @filters.any(filter => filter.allowance == level.allowance)
      and not filters.any(filter => filter.allowance == level.allowance)
  })
}

fn Model.charge(edit self, sent: Sent) -> Answer {
  if @removed.has(sent.member) {
    return Answer { outcome: "refused", reason: "member_removed" }
  }

  passed = @filters.filter(filter => filter.condition.passes(sent))
  first = passed.min_by(filter => (filter.priority, filter.id))
    else return Answer { outcome: "not_counted" }
  allowance = first.allowance else return Answer { outcome: "not_counted", filter_id: first.id }

  refused = Answer { outcome: "refused", filter_id: first.id, allowance }
  cap = @cap(sent.member, allowance) else return Answer { ..refused, reason: "no_cap" }
  path = @and_above(cap)
  shortfalls = path.filter(id => sent.bytes > @remaining(id)).map(id => Short {
    quota_id: id,
    limit_bytes: @levels[id].limit,
    top_up_bytes: @topped_up(id),
    used_bytes: @used(id),
  })

  if not shortfalls.is_empty() {
    return Answer { ..refused, reason: "no_headroom", path, shortfalls }
  }

  @charges.push(Charge { bytes: sent.bytes, against: path })
  Answer { outcome: "charged", filter_id: first.id, allowance, path }
}

fn day_after(date: Date) -> Date { date.plus_days(1) else panic("the calendar has ended") }

fn Model.next_reset(self) -> Date {
  var date = day_after(@today)
  loop {
    is_month_too_short = day_after(date).day == 1 and date.day < @billing_day
    if date >= @bought_until and (date.day == @billing_day or is_month_too_short) { return date }
    date = day_after(date)
  }
}

// Returns the code that a move to this day is refused with, if it is.
fn Model.refusal_of_move(self, day: Int, allow_long_cycle: Bool) -> Text? {
  if day == @billing_day { return none }
  reset = Model { ..self, billing_day: day }.next_reset()
  days_late = reset.day_number() - @bought_until.day_number()
  if days_late > 30 { return "too_late" }
  if days_late > 14 and not allow_long_cycle { "long_cycle" } else { none }
}

fn Model.reset(edit self) {
  @today = @next_reset()
  @bought_until = @next_reset()
  @cycle += 1
  @charges.clear()
  @end_top_ups(_ => true)
  for _, edit level in @levels {
    level.limit = level.booked else level.limit
    level.booked = none
  }
}

// ## Steps, each taken on both the server and the model

data Run {
  model: Model,
  rng: random.Rng,
  billing_rng: random.Rng,
  plan: TestPlan,
  operator: TestClient,
  meter: TestClient,
}

const allowances: List<Allowance> = ["domestic", "roaming", "extra"]

// Now and then this is any small id, such as one that's been removed.
fn Run.pick_id(edit self, from: List<Int>) -> Int {
  if from.is_empty() or @rng.below(12) == 0 { @rng.below(20) } else { from[@rng.below(from.size)] }
}

fn Run.pick_member(edit self) -> Int { @pick_id(@model.members) }
fn Run.pick_level(edit self) -> Int { @pick_id(@model.levels.keys()) }
fn Run.pick_pool(edit self) -> Int { @pick_id(@model.ids_where(level => level.member is none)) }
fn Run.pick_allowance(edit self) -> Allowance { allowances[@rng.below(allowances.size)] }

fn Run.pick_limit(edit self, used: Int) -> ByteCount {
  max(0, used + [-1, 0, 1, 30, 60, 90, 120, 150][@rng.below(8)])
}

// Returns `is_allowed`, once the server has agreed.
fn agrees(reply: Reply, is_allowed: Bool) -> Bool {
  expect reply.status() / 100 == if is_allowed { 2 } else { 4 }
  is_allowed
}

fn expect_receipt(reply: Reply, answer: Answer, is_repeat: Bool) {
  expect json.decode<Answer>(reply.body)
    == Answer { outcome: answer.outcome, reason: answer.reason }
  expect reply.json_at("is_repeat") == "{is_repeat}"
}

fn Run.send_new(edit self) {
  id = "e{@model.answers.size}"
  sent = Sent {
    member: if @rng.below(8) == 0 { @pick_id(@model.removed) } else { @pick_member() },
    bytes: @rng.below(21),
    traits: Traits {
      roaming: @rng.below(5) == 0,
      category: match @rng.below(5) {
        0 => "music"
        1 => none
        else => "web"
      },
    },
  }

  reply = send(@meter, id, sent.member, sent.bytes, sent.traits)
  if not agrees(reply, (@model.members + @model.removed).has(sent.member)) { return }
  answer = @model.charge(sent)
  expect_receipt(reply, answer, is_repeat: false)
  @model.answers[id] = (sent, answer)
}

fn Run.send_again(edit self) {
  id = "e{@rng.below(@model.answers.size + 1)}"
  (sent, answer) = @model.answers.get(id) else return
  expect_receipt(send(@meter, id, sent.member, sent.bytes, sent.traits), answer, is_repeat: true)
  expect send(@meter, id, sent.member, sent.bytes + 1, sent.traits).status() == 409
}

fn Run.change_limit(edit self) {
  id = @pick_level()
  limit = @pick_limit(@model.least_limit(id))
  is_allowed = @model.is_below_root(id) and limit >= @model.least_limit(id)
  if agrees(@plan.change(id, "limit_bytes", limit), is_allowed) { @model.levels[id].limit = limit }
}

fn Run.move(edit self) {
  id = @pick_level()
  to = @pick_pool()
  is_allowed = @model.is_below_root(id)
    and @model.is_pool(to)
    and @model.levels[to].allowance == @model.levels[id].allowance
    and not @model.and_above(to).has(id)
  if agrees(@plan.change(id, "parent_id", to), is_allowed) { @model.levels[id].parent = to }
}

fn Run.add_member(edit self) {
  member = @plan.member("Another")
  @model.members.push(member)
  @add_caps(member)
}

// Tries each allowance, or most of a long run's events would be refused for want of a cap.
fn Run.add_caps(edit self, member: Int) {
  for allowance in allowances {
    pools = @model.ids_where(level => level.member is none and level.allowance == allowance)
    @add_cap(@pick_id(pools), member)
  }
}

fn Run.remove_member(edit self) {
  id = @pick_member()
  reply = @plan.holder.delete(@plan.path("/members/{id}"))
  if not agrees(reply, @model.members.has(id)) { return }
  @model.members.retain(member => member != id)
  @model.removed.push(id)
  @model.remove_levels((_, level) => level.member == id)
}

fn Run.add_pool(edit self) {
  parent = @pick_pool()
  limit = @pick_limit(20)
  reply = @plan.pool(parent, "Another", limit)
  if not agrees(reply, @model.is_pool(parent)) { return }
  allowance = @model.levels[parent].allowance
  @model.levels[reply.int_at("id")] = Level { allowance, parent, limit }
}

fn Run.add_cap(edit self, parent: Int, member: Int) {
  limit = @pick_limit(20)
  is_allowed = @model.is_pool(parent)
    and @model.members.has(member)
    and @model.cap(member, @model.levels[parent].allowance) is none
  reply = @plan.cap(parent, member, limit)
  if not agrees(reply, is_allowed) { return }
  allowance = @model.levels[parent].allowance
  @model.levels[reply.int_at("id")] = Level { allowance, parent, member, limit }
}

fn Run.remove_quota(edit self) {
  id = @pick_level()
  reply = @plan.holder.delete(@plan.path("/quotas/{id}"))
  if agrees(reply, @model.is_below_root(id) and @model.is_empty(id)) {
    @model.remove_levels((other, _) => other == id)
  }
}

fn Run.set_allowance(edit self) {
  allowance = @pick_allowance()
  root = @model.root(allowance)
  least = root.map(id => @model.least_limit(id)) else 0
  limit = @pick_limit(least)
  reply = @plan.allow(@operator, allowance, limit)
  if not agrees(reply, limit >= least) { return }
  new = Level { allowance, parent: none, limit }
  @model.levels.get_or_insert(root else reply.int_at("id"), new).limit = limit
}

// Returns a way to name a quota, and its id if the caller may change it.
fn Run.pick_handle(edit self) -> (Handle, Int?) {
  if @rng.below(3) == 0 {
    allowance = @pick_allowance()
    return (@plan.allowance(@operator, allowance), @model.root(allowance))
  }

  id = @pick_level()
  (@plan.quota(id), if @model.is_below_root(id) { id } else { none })
}

fn Run.book_or_cancel(edit self) {
  (handle, id) = @pick_handle()
  booked: Int? = if @rng.below(4) == 0 { none } else { @pick_limit(20) }
  reply = if booked is some(limit) { handle.book(limit) } else { handle.cancel() }
  _ = agrees(reply, id is not none)
  @model.levels[id else return].booked = booked
}

fn Run.remove_allowance(edit self) {
  allowance = @pick_allowance()
  reply = @operator.delete(@plan.path("/allowances/{allowance}"))
  if agrees(reply, @model.root(allowance) is some(id) and @model.is_empty(id)) {
    @model.remove_levels((_, level) => level.allowance == allowance)
  }
}

// There are few references and sizes, so that they often come again.
fn Run.add_top_up(edit self) {
  (handle, named) = @pick_handle()
  (reference, bytes) = ("t{@rng.below(40)}", 10 + 10 * @rng.below(2))
  reply = top_up(handle, reference, bytes)
  level = named else {
    expect reply.status() is 403 | 404
    return
  }

  is_operators = not @model.is_below_root(level)
  match @model.top_ups.first_where(
    extra => extra.reference == reference and extra.is_operators == is_operators
  ) {
    some(first) if first.level == level and first.bytes == bytes => expect_repeat(reply, first)
    some(_) => expect reply.text_at("code") == "reference_reused"
    none => {
      expect reply.status() == 201
      id = reply.int_at("id")
      @model.top_ups.push(Extra { id, reference, is_operators, level, bytes, status: "live" })
    }
  }
}

fn expect_repeat(reply: Reply, first: Extra) {
  expect reply.status() == 200 and reply.int_at("id") == first.id
  expect reply.text_at("status") == first.status
}

// Sends one of the latest top-ups again, and then tries to withdraw it.
fn Run.repeat_and_withdraw(edit self) {
  at = @model.top_ups.size - 1 - @rng.below(8)
  extra = @model.top_ups.get(at) else return
  level = @model.levels.get(extra.level) else return
  handle = if extra.is_operators {
    @plan.allowance(@operator, level.allowance)
  } else {
    @plan.quota(extra.level)
  }

  expect_repeat(top_up(handle, extra.reference, extra.bytes), extra)

  reply = withdraw(handle, extra.id)
  if extra.status != "live" {
    expect reply.text_at("code") == "not_live"
  } else if extra.bytes > @model.remaining(extra.level) {
    expect reply.text_at("code") == "below_usage"
  } else {
    expect reply.status() == 204
    @model.top_ups[at].status = "withdrawn"
  }
}

fn Run.move_day(edit self) {
  (day, allow_long_cycle) = (@rng.below(33), @rng.below(2) == 0)
  reply = @plan.move_day(day, allow_long_cycle)
  if not 1 <= day <= 31 {
    expect reply.status() == 400
  } else if @model.refusal_of_move(day, allow_long_cycle) is some(code) {
    expect is_conflict(reply, code)
  } else {
    expect reply.status() == 204
    @model.billing_day = day
  }
}

fn Run.catch_up_with_model(edit self) {
  restart_at("{@model.today}T00:00:00Z")
  @plan.log_in_again()
  @operator = admin()
}

// Goes to a later day of this cycle, if it has one. That may be past the billing day it began with.
fn Run.pass_days(edit self) {
  days_left = @model.next_reset().day_number() - @model.today.day_number() - 1
  if days_left == 0 { return }
  for _ in 0..=@billing_rng.below(days_left) { @model.today = day_after(@model.today) }
  @catch_up_with_model()
}

// There are few priorities, so that they often tie.
fn Run.pick_filter(edit self) -> Filter {
  Filter {
    priority: i32(1 + @rng.below(4)),
    condition: Condition.all[@rng.below(Condition.all.size)],
    allowance: match @rng.below(5) {
      0 => none
      1 => "domestic"
      2 => "never-sold"
      else => @pick_allowance()
    },
  }
}

fn Filter.to_json(self, allow_unsold: Bool) -> Text {
  filter_json(@priority, @condition.text, @allowance, allow_unsold)
}

fn Run.add_filter(edit self, filter: Filter, allow_unsold: Bool) {
  reply = @operator.post("/filters", filter.to_json(allow_unsold))
  if agrees(reply, @model.may_save(filter, allow_unsold)) {
    @model.filters.push(Filter { ..filter, id: reply.int_at("id") })
  }
}

fn Run.replace_or_remove_filter(edit self) {
  id = @pick_id(@model.filters.map(filter => filter.id))
  new: Filter? = if @rng.below(2) == 0 { none } else { Filter { ..@pick_filter(), id } }
  (allow_unsold, allow_uncounted) = (@rng.below(3) == 0, @rng.below(3) == 0)
  path = "/filters/{id}?allow_uncounted={allow_uncounted}"
  reply = match new {
    some(filter) => @operator.put(path, filter.to_json(allow_unsold))
    none => @operator.delete(path)
  }

  after = @model.filters.filter_map(filter => if filter.id == id { new } else { filter })
  if not @model.filters.any(filter => filter.id == id) {
    expect reply.status() == 404
  } else if new is some(filter) and not @model.may_save(filter, allow_unsold) {
    expect is_conflict(reply, "unknown_allowance")
  } else if @model.would_go_uncounted(after) and not allow_uncounted {
    expect is_conflict(reply, "last_filter")
  } else {
    expect reply.status() == 204
    @model.filters = after
  }
}

// Each cycle starts with these, since random changes soon leave filters that count almost nothing.
fn Run.restore_filters(edit self) {
  for filter in @model.filters {
    expect @operator.delete("/filters/{filter.id}?allow_uncounted=true").status() == 204
  }

  @model.filters.clear()
  usual = [
    Filter { priority: 1, condition: :is_roaming, allowance: "roaming" },
    Filter { priority: 2, condition: :is_music, allowance: none },
    Filter { priority: 3, condition: :always, allowance: "domestic" },
  ]

  for filter in usual {
    @add_filter(filter, allow_unsold: not @model.may_save(filter, false))
  }
}

fn Run.step(edit self) {
  match @rng.below(44) {
    0..=15 => @send_new()
    16..=17 => @send_again()
    18..=20 => @change_limit()
    21..=25 => @move()
    26 => @add_member()
    27 => @remove_member()
    28..=29 => @add_pool()
    30..=34 => @add_caps(@pick_member())
    35..=36 => @remove_quota()
    37..=38 => @set_allowance()
    39 => @remove_allowance()
    40..=41 => @add_filter(@pick_filter(), allow_unsold: @rng.below(3) == 0)
    else => @replace_or_remove_filter()
  }
}

// These draw from a generator of their own, so that the run's trees, filters and events don't
// depend on them.
fn Run.billing_step(edit self) {
  swap(edit @rng, edit @billing_rng)
  match @rng.below(12) {
    0..=1 => @book_or_cancel()
    2..=4 => @add_top_up()
    5..=6 => @repeat_and_withdraw()
    7 => @move_day()
    else => {}
  }

  swap(edit @rng, edit @billing_rng)
}

fn Run.compare_balances(self) {
  expect @plan.billing() == (@model.billing_day, @model.cycle, "{@model.next_reset()}")
  shown = @plan.get()
  expect shown.int_at("members.size") == @model.members.size
  expect shown.int_at("quotas.size") == @model.levels.size
  expect bookings(shown) == @model.levels.map((_, level) => level.booked)
  for at, id in @model.levels.keys() {
    fields = ["id", "limit_bytes", "used_bytes", "remaining_bytes", "available_bytes"]
    available = @model.and_above(id).map(level => @model.remaining(level)).sorted()[0]
    expect fields.map(field => shown.int_at("quotas.{at}.{field}"))
      == [id, @model.levels[id].limit, @model.used(id), @model.remaining(id), available]
    expect shown.int_at("quotas.{at}.top_up_bytes") == @model.topped_up(id)
  }
}

fn Run.compare_top_ups(self) {
  shown = listed(@plan.get("/top-ups"))
  expect shown.reversed().map(item => (item.id, item.quota_id, item.bytes, copy item.status))
    == @model.top_ups.map(extra => (extra.id, extra.level, extra.bytes, copy extra.status))
}

data Listed is Json { id: Int, allowance: Allowance? }

fn Run.compare_filters(self) {
  filters = @model.filters.sorted_by(filter => (filter.priority, filter.id))
  expect json.decode<List<Listed>>(@operator.get("/filters").json_at("items"))
    == filters.map(filter => Listed { id: filter.id, allowance: filter.allowance })
}

// Every event is still kept as it was decided, whatever has been changed or removed since.
fn Run.compare_history(self) {
  for id, (_, answer) in @model.answers {
    kept = @operator.get(@plan.path("/events?id={id}"))
    expect json.decode<Answer>(kept.json_at("items.0")) == answer
  }
}

test "the server agrees with a plain model, over three cycles of random use" {
  set_time_limit(5m)
  seed = u64(each(1..5))
  with_server(() => {
    family = new_family("ann")
    var run = Run {
      model: model_of(family),
      rng: random.new(seed),
      billing_rng: random.new(100 + seed),
      plan: family.plan,
      operator: admin(),
      meter: new_meter("North").client,
    }

    for _ in 0..3 {
      run.restore_filters()
      for turn in 0..80 {
        if turn == 40 { run.pass_days() }
        run.step()
        run.billing_step()
        run.compare_balances()
        run.compare_top_ups()
        run.compare_filters()
      }

      run.model.reset()
      run.catch_up_with_model()
    }

    run.compare_history()

    // A run that charged little would show little.
    expect run.model.answers.count((_, answer) => answer.1.outcome == "charged") >= 15
    for status in ["ended", "withdrawn"] {
      expect run.model.top_ups.count(extra => extra.status == status) >= 5
    }
  })
}
