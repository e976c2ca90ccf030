pub const household = 1
pub const teens = 2
pub const teen_cap = 3
pub const roaming = 4
pub const teen = 10

// The teen's cap of 40 is in a pool of 60, in a household's 100. Nobody has a cap for roaming.
pub fn sample_plan() -> Plan {
  Plan {
    cycle: cycles.first(15, Moment.epoch()),
    members: Map.of_pairs([(teen, Member { name: "Tam" })]),
    quotas: Map.of_pairs([
      (household, Quota { allowance: "home", parent_id: none, name: "home", limit_bytes: 100 }),
      (teens, Quota { allowance: "home", parent_id: household, name: "Teens", limit_bytes: 60 }),
      (teen_cap, Quota { allowance: "home", parent_id: teens, member_id: teen, limit_bytes: 40 }),
      (roaming, Quota { allowance: "away", parent_id: none, name: "away", limit_bytes: 10 }),
    ]),
  }
}

expect sample_plan().path_from(teen_cap) == some([teen_cap, teens, household])
expect sample_plan().path_from(99) is none

test "a circle, a missing parent or a cap that holds something isn't well formed" {
  var plan = sample_plan()
  expect plan.is_well_formed()
  plan.quotas[teens].parent_id = each(teens, 99, teen_cap, roaming)
  expect not plan.is_well_formed()
}

test "a quota moves only to a pool of its own allowance that isn't inside it" {
  var plan = sample_plan()
  plan.add_pool(teens, "Games", 5)
  games = maps.last_key(plan.quotas)
  expect plan.move_quota(teens, teens) fails error.Error { status: 409, .. }
  expect plan.move_quota(teens, games) fails error.Error { status: 409, .. }
  expect plan.move_quota(teens, roaming) fails error.Error { status: 409, .. }
  expect plan.move_quota(games, teen_cap) fails error.Error { status: 404, .. }
  plan.move_quota(teen_cap, games)
  expect plan.path_from(teen_cap) == some([teen_cap, games, teens, household])
}

test "a limit can be lowered to what's been used, and no further" {
  var plan = sample_plan()
  for id in [teen_cap, teens, household] { plan.quotas[id].used_bytes = 30 }
  expect plan.set_limit(teens, 29) fails error.Error { status: 409, .. }
  expect plan.set_allowance("home", 29) fails error.Error { status: 409, .. }
  plan.set_limit(teens, 30)
  plan.set_allowance("home", 30)
  expect plan.quotas[teens].remaining_bytes() == 0 == plan.quotas[household].remaining_bytes()
}

test "a limit and its top-ups together have to cover the usage, and stay within a petabyte" {
  var plan = sample_plan()
  plan.quotas[teens].top_up_bytes = 20
  plan.quotas[teens].used_bytes = 70
  expect plan.set_limit(teens, 49) fails error.Error { status: 409, .. }
  expect plan.set_limit(teens, max_bytes - 19) fails error.Error { status: 409, .. }
  plan.set_limit(teens, each(50, max_bytes - 20))
  expect plan.is_within_limits()
}

test "a member has one cap in each allowance, and those go when the member does" {
  var plan = sample_plan()
  expect plan.add_cap(household, teen, 1) fails error.Error { status: 409, .. }
  plan.add_cap(roaming, teen, 1)
  expect plan.remove_quota(teens) fails error.Error { status: 409, .. }
  expect plan.remove_allowance("away") fails error.Error { status: 409, .. }

  plan.remove_member(teen)
  plan.remove_quota(teens)
  plan.remove_allowance("away")
  expect plan.quotas.keys() == [household]
}

test "a full plan takes no more members or quotas" {
  var plan = sample_plan()
  while plan.members.size < 50 { plan.add_member("Another") }
  while plan.quotas.size < 200 { plan.add_pool(household, "Another", 1) }
  expect plan.add_member("Extra") fails error.Error { status: 409, .. }
  expect plan.add_pool(household, "Extra", 1) fails error.Error { status: 409, .. }
}
