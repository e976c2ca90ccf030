// A long test is a story about one plan. Its steps are methods that its own file adds to `Story`,
// and each goes on from the one before.
import server/scenarios { TestClient }
import ./clock { restart_at }
import ./filtering { filter_json }
import ./metering { new_meter, send }
import ./people { log_in_as, new_staff }
import ./selling { Handle, TestPlan, new_plan }
import ./topping_up { listed }

pub data Story {
  plan: TestPlan,
  operator: TestClient,
  support: TestClient,
  meter: TestClient,
  root: Int,
  tam: Int,
}

// Ann's plan has 1,000 bytes of `domestic`, and the filter "The rest" counts everything against
// that. Olga is an operator, and Sam is in support. Tam is a member, who has no cap yet.
fn begin_story() -> Story {
  (plan, operator) = (new_plan("ann"), new_staff("olga", :operator))
  root = plan.allow(operator, "domestic", 1000).int_at("id")
  filter = filter_json(3, "true", "domestic", name: "The rest")
  expect operator.post("/filters", filter).status() == 201
  Story {
    plan,
    operator,
    support: new_staff("sam", :support),
    meter: new_meter("North").client,
    root,
    tam: plan.member("Tam"),
  }
}

// Tam's cap, of 2,000, is under the root, so only the allowance ever stops him.
pub fn new_story() -> Story {
  story = begin_story()
  expect story.plan.cap(story.root, story.tam, 2000).status() == 201
  story
}

// Under the root is the pool Teens, of 300, which holds Tam's cap, of 200.
pub fn new_story_with_teens() -> Story {
  story = begin_story()
  teens = story.plan.pool(story.root, "Teens", 300).int_at("id")
  expect story.plan.cap(teens, story.tam, 200).status() == 201
  story
}

// Goes to noon on a day in 2027, such as "01-31".
pub fn Story.go_to(edit self, day: Str) {
  restart_at("2027-{day}T12:00:00Z")
  @plan.log_in_again()
  @operator = log_in_as("olga")
  @support = log_in_as("sam")
}

// Sends an event, which is Tam's unless it names another member.
pub fn Story.outcome(self, id: Str, bytes: Int, member: Int? = none) -> Text {
  send(@meter, id, member else @tam, bytes).text_at("outcome")
}

pub fn Story.domestic(self) -> Handle { @plan.allowance(@operator, "domestic") }

pub fn Story.quota(self, name: Str) -> Handle { @plan.quota(@plan.quota_id(name)) }

// Each of the plan's top-ups, newest first, as in "t1 Tam live".
pub fn Story.top_ups(self, client: TestClient, query: Str = "") -> List<Text> {
  listed(client.get(@plan.path("/top-ups{query}")))
    .map(item => "{item.reference} {item.name} {item.status}")
}
