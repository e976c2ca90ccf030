// Runs the server beside a plain model of SPEC.md. The model keeps no balances. It keeps a list of
// accepted charges, and adds them up whenever it's asked.
import random
import server/scenarios { Reply, TestClient }
import ./accounts { admin }
import ./arranging { Account }
import ./balances { Family }
import ./counting { Traits }
import ./events { send, with_family }
import ./resets { restart_at }
import ./tree { ByteCount }

with scenarios

// ## The model

data Level { allowance: Text, parent: Int?, member: Int? = none, limit: Int }
data Charge { bytes: Int, against: List<Int> }
data Sent { member: Int, bytes: ByteCount, traits: Traits }

data Model {
  members: List<Int>,
  levels: Map<Int, Level>,
  charges: List<Charge> = [],
  answers: Map<Text, (Sent, Text)> = Map(),
}

fn model_of(family: Family) -> Model {
  ids = family.shown("id")
  levels = [
    Level { allowance: "domestic", parent: none, limit: 100 },
    Level { allowance: "domestic", parent: family.household, limit: 60 },
    Level { allowance: "domestic", parent: family.teens, member: family.tam, limit: 40 },
    Level { allowance: "domestic", parent: family.teens, member: family.tia, limit: 40 },
    Level { allowance: "domestic", parent: family.household, limit: 70 },
    Level { allowance: "domestic", parent: family.elders, member: family.gus, limit: 90 },
    Level { allowance: "roaming", parent: none, limit: 30 },
    Level { allowance: "roaming", parent: family.roaming, member: family.tam, limit: 20 },
  ]

  Model {
    members: [family.tam, family.tia, family.gus],
    levels: Map.of_pairs(List.filled_by(ids.size, at => (ids[at], levels[at]))),
  }
}

fn Model.used(self, id: Int) -> Int {
  @charges.filter(charge => charge.against.has(id)).sum(charge => charge.bytes)
}

fn Model.remaining(self, id: Int) -> Int { @levels[id].limit - @used(id) }

fn Model.and_above(self, id: Int) -> List<Int> {
  [id] + @and_above(@levels[id].parent else return [id])
}

fn Model.ids_where(self, test: fn(Level) -> Bool) -> List<Int> {
  @levels.keys().filter(id => test(@levels[id]))
}

fn Model.cap(self, member: Int, allowance: Str) -> Int? {
  @ids_where(level => level.member == member and level.allowance == allowance).first()
}

fn Model.root(self, allowance: Str) -> Int? {
  @ids_where(level => level.parent is none and level.allowance == allowance).first()
}

fn Model.is_pool(self, id: Int) -> Bool { @levels.get(id) is some(level) and level.member is none }

fn Model.is_below_root(self, id: Int) -> Bool {
  @levels.get(id) is some(level) and level.parent is not none
}

fn Model.is_empty(self, id: Int) -> Bool { @ids_where(level => level.parent == id).is_empty() }

fn Model.charge(edit self, sent: Sent) -> Text {
  if not sent.traits.roaming and sent.traits.category == "music" { return "not_counted" }
  allowance = if sent.traits.roaming { "roaming" } else { "domestic" }
  against = @and_above(@cap(sent.member, allowance) else return "refused")
  if against.any(id => @used(id) + sent.bytes > @levels[id].limit) { return "refused" }
  @charges.push(Charge { bytes: sent.bytes, against })
  "charged"
}

// ## Steps, each taken on both the server and the model

data Run {
  model: Model,
  rng: random.Rng,
  account: Account,
  operator: TestClient,
  meter: TestClient,
}

const allowances: List<Text> = ["domestic", "roaming", "extra"]

// Now and then this is any small id, such as one that's been removed.
fn Run.pick_id(edit self, from: List<Int>) -> Int {
  if from.is_empty() or @rng.below(12) == 0 { @rng.below(20) } else { from[@rng.below(from.size)] }
}

fn Run.pick_member(edit self) -> Int { @pick_id(@model.members) }
fn Run.pick_level(edit self) -> Int { @pick_id(@model.levels.keys()) }
fn Run.pick_pool(edit self) -> Int { @pick_id(@model.ids_where(level => level.member is none)) }
fn Run.pick_allowance(edit self) -> Text { allowances[@rng.below(allowances.size)] }

fn Run.pick_limit(edit self, used: Int) -> ByteCount {
  max(0, used + [-1, 0, 1, 30, 60, 90, 120, 150][@rng.below(8)])
}

// Returns `is_allowed`, once the server has agreed.
fn agrees(reply: Reply, is_allowed: Bool) -> Bool {
  expect reply.status() / 100 == if is_allowed { 2 } else { 4 }
  is_allowed
}

fn Run.send_new(edit self) {
  id = "e{@model.answers.size}"
  sent = Sent {
    member: @pick_member(),
    bytes: @rng.below(21),
    traits: Traits {
      roaming: @rng.below(5) == 0,
      category: if @rng.below(5) == 0 { "music" } else { "web" },
    },
  }

  reply = send(@meter, id, sent.member, sent.bytes, sent.traits)
  if not agrees(reply, @model.members.has(sent.member)) { return }
  outcome = @model.charge(sent)
  expect reply.text_at("outcome") == outcome
  @model.answers[id] = (sent, outcome)
}

fn Run.send_again(edit self) {
  id = "e{@rng.below(@model.answers.size + 1)}"
  (sent, outcome) = @model.answers.get(id) else return
  expect send(@meter, id, sent.member, sent.bytes, sent.traits).text_at("outcome") == outcome
  expect send(@meter, id, sent.member, sent.bytes + 1, sent.traits).status() == 409
}

fn Run.change_limit(edit self) {
  id = @pick_level()
  limit = @pick_limit(@model.used(id))
  is_allowed = @model.is_below_root(id) and limit >= @model.used(id)
  if agrees(@account.change(id, "limit_bytes", limit), is_allowed) {
    @model.levels[id].limit = limit
  }
}

fn Run.move(edit self) {
  id = @pick_level()
  to = @pick_pool()
  is_allowed = @model.is_below_root(id)
    and @model.is_pool(to)
    and @model.levels[to].allowance == @model.levels[id].allowance
    and not @model.and_above(to).has(id)
  if agrees(@account.change(id, "parent_id", to), is_allowed) { @model.levels[id].parent = to }
}

// A new member starts with a domestic cap, or a long run would have nobody left to charge.
fn Run.add_member(edit self) {
  member = @account.member("Another")
  @model.members.push(member)
  if @model.root("domestic") is some(root) { @add_cap(root, member) }
}

fn Run.remove_member(edit self) {
  id = @pick_member()
  reply = @account.holder.delete(@account.path("/members/{id}"))
  if not agrees(reply, @model.members.has(id)) { return }
  @model.members.retain(member => member != id)
  @model.levels.retain((_, level) => level.member != id)
}

fn Run.add_pool(edit self) {
  parent = @pick_pool()
  limit = @pick_limit(20)
  reply = @account.pool(parent, "Another", limit)
  if not agrees(reply, @model.is_pool(parent)) { return }
  allowance = @model.levels[parent].allowance
  @model.levels[reply.int_at("id")] = Level { allowance, parent, limit }
}

fn Run.add_cap(edit self, parent: Int, member: Int) {
  limit = @pick_limit(20)
  is_allowed = @model.is_pool(parent)
    and @model.members.has(member)
    and @model.cap(member, @model.levels[parent].allowance) is none
  reply = @account.cap(parent, member, limit)
  if not agrees(reply, is_allowed) { return }
  allowance = @model.levels[parent].allowance
  @model.levels[reply.int_at("id")] = Level { allowance, parent, member, limit }
}

fn Run.remove_quota(edit self) {
  id = @pick_level()
  reply = @account.holder.delete(@account.path("/quotas/{id}"))
  if agrees(reply, @model.is_below_root(id) and @model.is_empty(id)) {
    @model.levels.retain((other, _) => other != id)
  }
}

fn Run.set_allowance(edit self) {
  allowance = @pick_allowance()
  root = @model.root(allowance)
  used = root.map(id => @model.used(id)) else 0
  limit = @pick_limit(used)
  reply = @account.allow(@operator, allowance, limit)
  if not agrees(reply, limit >= used) { return }
  @model.levels[root else reply.int_at("id")] = Level { allowance, parent: none, limit }
}

fn Run.remove_allowance(edit self) {
  allowance = @pick_allowance()
  reply = @operator.delete(@account.path("/allowances/{allowance}"))
  if agrees(reply, @model.root(allowance) is some(id) and @model.is_empty(id)) {
    @model.levels.retain((_, level) => level.allowance != allowance)
  }
}

fn Run.step(edit self) {
  match @rng.below(40) {
    0..=15 => @send_new()
    16..=17 => @send_again()
    18..=20 => @change_limit()
    21..=25 => @move()
    26 => @add_member()
    27 => @remove_member()
    28..=29 => @add_pool()
    30..=34 => @add_cap(@pick_pool(), @pick_member())
    35..=36 => @remove_quota()
    37..=38 => @set_allowance()
    else => @remove_allowance()
  }
}

fn Run.compare_balances(self) {
  shown = @account.holder.get(@account.path())
  expect shown.int_at("members.size") == @model.members.size
  expect shown.int_at("quotas.size") == @model.levels.size
  for at, id in @model.levels.keys() {
    fields = ["id", "limit_bytes", "used_bytes", "remaining_bytes", "available_bytes"]
    available = @model.and_above(id).map(level => @model.remaining(level)).sorted()[0]
    expect fields.map(field => shown.int_at("quotas.{at}.{field}"))
      == [id, @model.levels[id].limit, @model.used(id), @model.remaining(id), available]
  }
}

test "the server agrees with a plain model, over three cycles of random use" {
  set_time_limit(5m)
  rng = random.new(u64(each(1..5)))
  with_family((family, meter) => {
    var run = Run {
      model: model_of(family),
      rng,
      account: family.account,
      operator: admin(),
      meter,
    }

    for billing_date in ["2027-03-15", "2027-04-15", "2027-05-15"] {
      for _ in 0..80 {
        run.step()
        run.compare_balances()
      }

      restart_at("{billing_date}T00:00:00Z")
      run.model.charges.clear()
      run.account.holder = accounts.log_in_as("ann")  // A session lasts 30 days.
      run.operator = admin()
    }

    // A run that charged little would show little.
    expect run.model.answers.count((_, answer) => answer.1 == "charged") >= 15
  })
}
