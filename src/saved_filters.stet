// Operator staff save the filters that decide which events count. They apply to every plan.
import error
import filters
import json { Json }
import sql { Row }
import server/db { Tx }
import server/http { Created, Staff }
import server/row
import server/verbs { Verbs }
import ./access { Operator }
import ./counting { Rule }
import ./plans { Added }
import ./tree { Allowance, Name }

pub fn add_routes(edit router: http.Router<Text>) {
  router.query("GET /filters", list_filters)
  router.change("POST /filters", add_filter)
  router.change("PUT /filters/:id", replace_filter)
  router.change("DELETE /filters/:id", remove_filter)
}

// This is spelled out so that forgetting the allowance can't make data free.
type Effect = count | exclude
Effect is Json
Effect is Row

type Condition = Text where it.char_count() <= 1000

data Saved is Json, Row {
  id: Int,
  name: Name,
  priority: i32,
  condition: Condition,
  effect: Effect,
  allowance: Allowance?,
}

// In the order that they're tried.
fn load(edit tx: Tx) -> List<Saved> {
  tx.all<Saved>("select * from {access.all_filters()} order by priority, id")
}

pub fn rules(edit tx: Tx) -> List<Rule> {
  load(edit tx).map(saved => Rule {
    id: saved.id,
    name: saved.name,
    condition: filters.parse(saved.condition) catch _ { panic("a saved filter can be parsed") },
    allowance: saved.allowance,
  })
}

data Listing is Json { items: List<Saved> }

fn list_filters(_: Staff<Text>, edit tx: Tx) -> Listing { Listing { items: load(edit tx) } }

data NewFilter is Json {
  name: Name,
  priority: i32,
  condition: Condition,
  effect: Effect,
  allowance: Allowance?,
}

fn NewFilter.check(self) {
  counting.check_condition(@condition)
  error.check(
    (@effect is :count) == (@allowance is not none),
    "a filter that counts needs an allowance, and one that excludes can't have one",
  )
}

fn add_filter(operator: Operator, edit tx: Tx, new: NewFilter) -> Created<Added> {
  new.check()
  Created(row.required(tx.execute_one<Added>("""
    insert into {access.filters_for(operator)} (name, priority, condition, effect, allowance)
    values ({new.name}, {new.priority}, {new.condition}, {new.effect}, {new.allowance}) returning id
    """)))
}

fn replace_filter(operator: Operator, edit tx: Tx, id: Int, new: NewFilter) {
  new.check()
  tx.must_change("""
    update {access.filters_for(operator)} set name = {new.name}, priority = {new.priority},
      condition = {new.condition}, effect = {new.effect}, allowance = {new.allowance}
    where id = {id}
    """)
}

fn remove_filter(operator: Operator, edit tx: Tx, id: Int) {
  tx.must_change("delete from {access.filters_for(operator)} where id = {id}")
}
