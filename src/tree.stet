// A plan as a plain value, and the ways to rearrange it. It has a tree of quotas for each allowance
// that it was sold. The root is the allowance, pools nest below it, and members' caps are leaves.
import error
import maps
import sql { Row }
import ./cycles { Cycle }
import ./shape
import ./totals

// A petabyte at most, so that any JSON reader keeps it exact.
pub const max_bytes = 1_000_000_000_000_000
pub type ByteCount = Int where 0 <= it <= max_bytes
pub type Name = Text where 1 <= it.char_count() <= 100

// Filters name an allowance by this, so it has only one spelling.
pub type Allowance = Text
  where 1 <= it.size <= 40 and it.bytes.all(b => b is 'a'..='z' | '0'..='9' | '-'),
    "must be 1 to 40 lower-case letters, digits and hyphens"

// Every charge loads its whole plan, so a plan has to stay small.
pub const max_members = 50
pub const max_quotas = 200

pub data Member is Row { name: Name }

// A pool has a `name`, and a cap has a `member_id` instead. A root is a pool with no parent.
pub data Quota is Row {
  allowance: Allowance,
  parent_id: Int?,
  name: Name? = none,
  member_id: Int? = none,
  limit_bytes: ByteCount,
  // The sum of its live top-ups. It's kept here so that a charge needn't load them.
  top_up_bytes: ByteCount = 0,
  used_bytes: ByteCount = 0,
  // The limit that's booked for the next cycle.
  next_limit_bytes: ByteCount? = none,
}

pub data Plan { cycle: Cycle, members: Map<Int, Member> = Map(), quotas: Map<Int, Quota> = Map() }

// How a request names a quota. An operator's can name only a root, and a holder's never does.
pub type Place = allowance(Allowance) | below_root(Int)

pub fn Quota.remaining_bytes(self) -> Int { @limit_bytes + @top_up_bytes - @used_bytes }

// ## Reading the tree

pub fn Plan.is_within_limits(self) -> Bool {
  every _, quota in @quotas {
    quota.used_bytes <= quota.limit_bytes + quota.top_up_bytes <= max_bytes
  }
}

// Whether every quota leads up to a root, through pools of its own allowance.
pub fn Plan.is_well_formed(self) -> Bool {
  claim if shape.is_sound(self) { result }  // So this check never refuses one of our own changes.

  @quotas.all((id, quota) => {
    if quota.parent_id is some(parent_id) and not @can_hold(parent_id, quota.allowance) {
      return false
    }

    @path_from(id) is not none
  })
}

fn Plan.can_hold(self, id: Int, allowance: Str) -> Bool {
  @quotas.get(id) is some(pool) and pool.member_id is none and pool.allowance == allowance
}

// Each quota in `path` is followed by its parent, and the last one has none.
pub spec fn leads_to_root(quotas: Map<Int, Quota>, path: [Int]) -> Bool {
  path.size > 0 and every at, id in path {
    quotas.get(id) is some(quota) and quota.parent_id == path.get(at + 1)
  }
}

// Returns a quota's id, and then those of the pools that enclose it, from the inside out.
pub fn Plan.path_from(self, start: Int) -> List<Int>? {
  claim if result is some(path) { leads_to_root(@quotas, path) and path[0] == start }
  claim if shape.is_sound(self) and @quotas.has(start) { result is not none }

  var path = List<Int>(), id = start
  while path.size < @quotas.size {
    invariant shape.is_walk(@quotas, path, id)

    path.push(id)
    id = (try @quotas.get(id)).parent_id else return path
  }

  proof shape.long_walk_is_circle(@quotas, path, id)
  none  // The parents go round in a circle.
}

pub spec fn is_least_headroom(quotas: Map<Int, Quota>, path: [Int], bytes: Int) -> Bool {
  (every id in path {
    quotas.get(id) is some(quota)
      and quota.used_bytes + bytes <= quota.limit_bytes + quota.top_up_bytes
  })
    and any id in path {
      quotas.get(id) is some(quota)
        and quota.used_bytes + bytes == quota.limit_bytes + quota.top_up_bytes
    }
}

// Returns the least headroom from this quota up to the root.
pub fn Plan.available_bytes(self, id: Int) -> Int {
  claim every path: List<Int> {
    if leads_to_root(@quotas, path) and path[0] == id { is_least_headroom(@quotas, path, result) }
  }

  levels = @path_from(id) else panic("a saved plan is well formed")
  prove every path: List<Int> {
    if leads_to_root(@quotas, path) and path[0] == id { path == levels }
  } by {
    shape.path_is_unique(@quotas, path, levels)
  }

  levels.map(level => @quotas[level].remaining_bytes()).min() else panic("a path is never empty")
}

pub fn Plan.name_of(self, quota: Quota) -> Text {
  if quota.member_id is some(member_id) { return @members[member_id].name }
  quota.name else panic("a saved pool has a name")
}

pub fn Plan.cap_of(self, member_id: Int, allowance: Str) -> Int? {
  for id, quota in @quotas {
    if quota.member_id == member_id and quota.allowance == allowance { return id }
  }

  none
}

pub fn Plan.root_of(self, allowance: Str) -> Int? {
  claim if result is some(id) {
    @quotas.get(id) is some(root) and root.parent_id is none and root.allowance == allowance
  }

  claim if result is none {
    every _, quota in @quotas { quota.parent_id is not none or quota.allowance != allowance }
  }

  for id, quota in @quotas {
    if quota.parent_id is none and quota.allowance == allowance { return id }
  }

  none
}

pub spec fn is_at(place: Place, id: Int, quota: Quota) -> Bool {
  match place {
    :allowance(allowance) => quota.parent_id is none and quota.allowance == allowance
    :below_root(named) => quota.parent_id is not none and id == named
  }
}

pub fn Plan.id_at(self, place: Place) -> Int {
  claim if succeeds {
    @quotas.get(result) is some(quota) and is_at(place, result, quota)
  }

  claim if fails {
    every id, quota in @quotas { not is_at(place, id, quota) }
  }

  match place {
    :allowance(allowance) => error.found(@root_of(allowance))
    :below_root(id) => {
      @check_below_root(id)
      id
    }
  }
}

// ## The billing day

pub fn Plan.reset_if_due(edit self, now: Moment) {
  claim if now < (old self).cycle.resets_at { identical(self, old self) }

  // A new cycle begins, and every quota is renewed. The trees stay.
  claim if now >= (old self).cycle.resets_at {
    @cycle.number == (old self).cycle.number + 1
      and identical(@members, old @members)
      and every id: Int {
        @quotas.get(id) == (old @quotas).get(id).map(quota => renewed(quota))
      }
  }

  // The billing day stays, and the new cycle runs until the next one.
  claim @cycle.billing_day == (old self).cycle.billing_day
  claim if now >= (old self).cycle.resets_at { cycles.ends_next(@cycle, now) }
  claim if now >= (old self).cycle.resets_at { cycles.unmoved_end(@cycle) == @cycle.resets_at }
  claim if cycles.is_on_schedule((old self).cycle) { cycles.is_on_schedule(@cycle) }

  // So a job that runs again, or races with a request, can't clear the new cycle's usage.
  claim now < @cycle.resets_at

  claim if shape.is_sound(old self) { shape.is_sound(self) }
  claim totals.keeps_usage(old self, self)
  claim totals.keeps_top_ups(old self, self)

  if now < @cycle.resets_at { return }
  @cycle = @cycle.next(now)
  for _, edit quota in @quotas {
    quota.used_bytes = 0
    quota.top_up_bytes = 0
    if quota.next_limit_bytes.take() is some(booked) { quota.limit_bytes = booked }
  }

  proof shape.bytes_are_ignored(old self, self)
}

// Its usage is cleared, its top-ups end, and any booking becomes its limit and is gone.
spec fn renewed(quota: Quota) -> Quota {
  limit_bytes = quota.next_limit_bytes else quota.limit_bytes
  Quota { ..quota, limit_bytes, top_up_bytes: 0, used_bytes: 0, next_limit_bytes: none }
}

// ## Booking a limit for the next cycle

// None cancels the booking, if there is one.
pub fn Plan.book_limit(edit self, place: Place, limit_bytes: ByteCount?) {
  claim if shape.is_sound(old self) { shape.is_sound(self) }
  claim if place is :below_root(_) { shape.keeps_roots(old self, self) }

  // It sets that quota's booking, and changes nothing in this cycle.
  claim @cycle == (old self).cycle
  claim every id, was in old @quotas {
    is_booked = succeeds and is_at(place, id, was)
    if shape.is_sound(old self) {
      @quotas.get(id)
        == if is_booked { Quota { ..was, next_limit_bytes: limit_bytes } } else { was }
    }
  }

  id = @id_at(place)
  @quotas[id].next_limit_bytes = limit_bytes
}

// ## What operator staff change

pub fn Plan.set_allowance(edit self, allowance: Allowance, limit_bytes: ByteCount) {
  claim if shape.is_sound(old self) { shape.is_sound(self) }

  if @root_of(allowance) is some(id) { return @quotas[id].set_limit(limit_bytes) }
  @add_quota(Quota { allowance, parent_id: none, name: allowance, limit_bytes })
}

pub fn Plan.remove_allowance(edit self, allowance: Str) {
  @remove_if_empty(error.found(@root_of(allowance)))
}

// ## What the holder changes

pub fn Plan.add_member(edit self, name: Name) {
  if @members.size >= max_members {
    fail error.conflict("the plan has no room for another member", code: "too_many_members")
  }

  maps.add(edit @members, Member { name })
}

pub fn Plan.rename_member(edit self, id: Int, name: Name) {
  edit member = @members.get(id) else fail error.not_found()
  member.name = name
}

// What the member used stays recorded against their pools.
pub fn Plan.remove_member(edit self, id: Int) {
  _ = error.found(@members.swap_remove(id))
  @quotas.retain((_, quota) => quota.parent_id is none or quota.member_id != id)
}

pub fn Plan.add_pool(edit self, parent_id: Int, name: Name, limit_bytes: ByteCount) {
  claim if shape.is_sound(old self) { shape.is_sound(self) }

  @add_quota(Quota { allowance: @allowance_of_pool(parent_id), parent_id, name, limit_bytes })
}

pub fn Plan.add_cap(edit self, parent_id: Int, member_id: Int, limit_bytes: ByteCount) {
  claim if shape.is_sound(old self) { shape.is_sound(self) }

  allowance = @allowance_of_pool(parent_id)
  if not @members.has(member_id) { fail error.not_found("there's no such member") }
  if @cap_of(member_id, allowance) is not none {
    fail error.conflict("the member already has a cap in that allowance", code: "has_cap")
  }

  @add_quota(Quota { allowance, parent_id, member_id, limit_bytes })
}

pub fn Plan.set_limit(edit self, id: Int, limit_bytes: ByteCount) {
  claim if shape.is_sound(old self) { shape.is_sound(self) }

  @check_below_root(id)
  @quotas[id].set_limit(limit_bytes)
}

pub fn Plan.rename_pool(edit self, id: Int, name: Name) {
  claim if shape.is_sound(old self) { shape.is_sound(self) }

  @check_below_root(id)
  error.check(@quotas[id].member_id is none, "a cap goes by its member's name")
  @quotas[id].name = name
}

// What the quota has used stays recorded against the pools that held it at the time.
pub fn Plan.move_quota(edit self, id: Int, parent_id: Int) {
  claim if shape.is_sound(old self) { shape.is_sound(self) }

  @check_below_root(id)
  if @allowance_of_pool(parent_id) != @quotas[id].allowance {
    fail error.conflict("that pool is in another allowance", code: "other_allowance")
  }

  above = @path_from(parent_id) else panic("a saved plan is well formed")
  if above.has(id) {
    fail error.conflict("a pool can't go inside itself", code: "inside_itself")
  }

  @quotas[id].parent_id = parent_id

  // A new circle would go through the new parent, which still leads to a root.
  prove leads_to_root(@quotas, above)
  prove every ids: List<Int> {
    if shape.is_circle(@quotas, ids) { shape.is_circle(old @quotas, ids) }
  } by {
    shape.path_is_outside_circle(@quotas, above, ids)
  }
}

pub fn Plan.remove_quota(edit self, id: Int) {
  @check_below_root(id)
  @remove_if_empty(id)
}

// ## Steps that those share

pub fn Plan.check_below_root(self, id: Int) {
  quota = @quotas.get(id) else fail error.not_found()
  if quota.parent_id is none {
    fail error.forbidden("only the operator changes an allowance", code: "is_allowance")
  }
}

fn Plan.allowance_of_pool(self, id: Int) -> Allowance {
  if @quotas.get(id) is some(pool) and pool.member_id is none { return pool.allowance }
  fail error.not_found("there's no such pool")
}

fn Plan.add_quota(edit self, quota: Quota) {
  spec fits = shape.is_sound(old self) and shape.has_place_for(old self, quota)
  claim if fits { shape.is_sound(self) }

  if @quotas.size >= max_quotas {
    fail error.conflict("the plan has no room for another pool or cap", code: "too_many_quotas")
  }

  maps.add(edit @quotas, quota)

  // Nothing is inside the new quota, so a circle would still be one without it.
  prove every ids: List<Int> {
    if fits and shape.is_circle(@quotas, ids) {
      shape.is_circle(old @quotas, ids.filter(id => (old @quotas).has(id)))
    }
  }
}

fn Plan.remove_if_empty(edit self, id: Int) {
  if @quotas.any((_, quota) => quota.parent_id == id) {
    fail error.conflict("move or remove what's in the pool first", code: "not_empty")
  }

  _ = @quotas.swap_remove(id)
}

fn Quota.set_limit(edit self, limit_bytes: ByteCount) {
  @check_total(limit_bytes + @top_up_bytes)
  @limit_bytes = limit_bytes
}

// `bytes` is negative for a withdrawal.
pub fn Quota.add_to_top_ups(edit self, bytes: Int) {
  @check_total(@limit_bytes + @top_up_bytes + bytes)
  @top_up_bytes += bytes
}

// Fails unless its limit and its top-ups may add up to this.
fn Quota.check_total(self, bytes: Int) {
  if bytes < @used_bytes {
    fail error.conflict("more than that has been used this cycle", code: "below_usage")
  }

  if bytes > max_bytes {
    fail error.conflict("the limit and its top-ups would pass 10^15 bytes", code: "too_large")
  }
}
