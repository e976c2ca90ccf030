// Runs the server beside a plain model of SPEC.md. The model keeps no balances. It keeps a list of
// accepted charges, and adds them up whenever it's asked.
import random
import server/scenarios { TestClient }
import ./accounts
import ./balances { Family }
import ./counting { Traits }
import ./events { send, with_family }
import ./resets { restart_at }
import ./tree { ByteCount }

with scenarios

data Level { parent: Int?, member: Int? = none, is_roaming: Bool = false, limit: Int }
data Charge { bytes: Int, against: List<Int> }
data Sent { member: Int, bytes: ByteCount, traits: Traits }

data Model {
  levels: Map<Int, Level>,
  charges: List<Charge> = [],
  answers: Map<Text, (Sent, Text)> = Map(),
}

fn model_of(family: Family) -> Model {
  ids = family.shown("id")
  levels = [
    Level { parent: none, limit: 100 },
    Level { parent: family.household, limit: 60 },
    Level { parent: family.teens, member: family.tam, limit: 40 },
    Level { parent: family.teens, member: family.tia, limit: 40 },
    Level { parent: family.household, limit: 70 },
    Level { parent: family.elders, member: family.gus, limit: 90 },
    Level { parent: none, is_roaming: true, limit: 30 },
    Level { parent: family.roaming, member: family.tam, is_roaming: true, limit: 20 },
  ]

  Model { levels: Map.of_pairs(List.filled_by(ids.size, at => (ids[at], levels[at]))) }
}

fn Model.used(self, id: Int) -> Int {
  @charges.filter(charge => charge.against.has(id)).sum(charge => charge.bytes)
}

fn Model.and_above(self, id: Int) -> List<Int> {
  [id] + @and_above(@levels[id].parent else return [id])
}

fn Model.charge(edit self, sent: Sent) -> Text {
  if not sent.traits.roaming and sent.traits.category == "music" { return "not_counted" }
  caps = @levels.keys().filter(id => {
    @levels[id].member == sent.member and @levels[id].is_roaming == sent.traits.roaming
  })

  against = @and_above(caps.first() else return "refused")
  if against.any(id => @used(id) + sent.bytes > @levels[id].limit) { return "refused" }
  @charges.push(Charge { bytes: sent.bytes, against })
  "charged"
}

fn pick(edit rng: random.Rng, from: [Int]) -> Int { from[rng.below(from.size)] }

fn send_new(edit model: Model, edit rng: random.Rng, family: Family, meter: TestClient) {
  id = "e{model.answers.size}"
  sent = Sent {
    member: pick(edit rng, [family.tam, family.tia, family.gus]),
    bytes: rng.below(21),
    traits: Traits {
      roaming: rng.below(5) == 0,
      category: if rng.below(5) == 0 { "music" } else { "web" },
    },
  }

  outcome = model.charge(sent)
  expect send(meter, id, sent.member, sent.bytes, sent.traits).text_at("outcome") == outcome
  model.answers[id] = (sent, outcome)
}

fn send_again(model: Model, edit rng: random.Rng, meter: TestClient) {
  id = "e{rng.below(model.answers.size)}"
  (sent, outcome) = model.answers[id]
  expect send(meter, id, sent.member, sent.bytes, sent.traits).text_at("outcome") == outcome
}

fn change_limit(edit model: Model, edit rng: random.Rng, family: Family) {
  id = pick(edit rng, model.levels.keys())
  limit = max(0, model.used(id) + pick(edit rng, [-1, 0, 1, 30, 60]))
  is_allowed = model.levels[id].parent is not none and limit >= model.used(id)
  expect (family.account.change(id, "limit_bytes", limit).status() == 204) == is_allowed
  if is_allowed { model.levels[id].limit = limit }
}

fn move(edit model: Model, edit rng: random.Rng, family: Family) {
  id = pick(edit rng, model.levels.keys())
  to = pick(edit rng, [
    family.household,
    family.teens,
    family.elders,
    family.roaming,
    family.tam_cap,
  ])
  is_allowed = model.levels[id].parent is not none
    and model.levels[to].member is none
    and model.levels[to].is_roaming == model.levels[id].is_roaming
    and not model.and_above(to).has(id)
  expect (family.account.change(id, "parent_id", to).status() == 204) == is_allowed
  if is_allowed { model.levels[id].parent = to }
}

test "the server agrees with a plain model, over three cycles of random use" {
  set_time_limit(120s)
  var rng = random.new(u64(each(1..5)))
  with_family((first, meter) => {
    var family = copy first
    var model = model_of(family)
    send_new(edit model, edit rng, family, meter)
    for billing_date in ["2027-03-15", "2027-04-15", "2027-05-15"] {
      for _ in 0..50 {
        match rng.below(10) {
          0..=4 => send_new(edit model, edit rng, family, meter)
          5 => send_again(model, edit rng, meter)
          6 => change_limit(edit model, edit rng, family)
          else => move(edit model, edit rng, family)
        }

        expect family.used() == model.levels.keys().map(id => model.used(id))
      }

      restart_at("{billing_date}T00:00:00Z")
      model.charges.clear()
      family.account.holder = accounts.log_in_as("ann")  // A session lasts 30 days.
    }
  })
}
