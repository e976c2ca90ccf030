// The plan that most scenes begin with.
import server/scenarios { TestClient }
import /src/main { with_server }
import ./filtering { save_usual_filters }
import ./metering { new_meter }
import ./people { admin }
import ./selling { TestPlan, new_plan }

// The ids of a family's members and quotas. In the order that they're shown, the limits are:
//
//     household 100          roaming 30
//       teens 60               Tam 20
//         Tam 40
//         Tia 40
//       elders 70
//         Gus 90
pub data Family {
  plan: TestPlan,
  tam: Int,
  tia: Int,
  gus: Int,
  household: Int,
  teens: Int,
  elders: Int,
  tam_cap: Int,
  roaming: Int,
}

pub fn new_family(name: Str, billing_day: Int = 15) -> Family {
  (plan, seller) = (new_plan(name, billing_day), admin())
  (tam, tia, gus) = (plan.member("Tam"), plan.member("Tia"), plan.member("Gus"))
  household = plan.allow(seller, "domestic", 100).int_at("id")
  teens = plan.pool(household, "teens", 60).int_at("id")
  tam_cap = plan.cap(teens, tam, 40).int_at("id")
  expect plan.cap(teens, tia, 40).status() == 201
  elders = plan.pool(household, "elders", 70).int_at("id")
  expect plan.cap(elders, gus, 90).status() == 201
  roaming = plan.allow(seller, "roaming", 30).int_at("id")
  expect plan.cap(roaming, tam, 20).status() == 201
  Family { plan, tam, tia, gus, household, teens, elders, tam_cap, roaming }
}

pub fn Family.used(self) -> List<Int> { @plan.shown("used_bytes") }

// The scene gets Ann's family and a meter, and the usual filters are saved.
pub fn with_family(scene: fn(Family, TestClient)) {
  with_server(() => {
    save_usual_filters()
    scene(new_family("ann"), new_meter("North").client)
  })
}
