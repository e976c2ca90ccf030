// Operator staff save the filters that decide which events count. They apply to every plan.
import error
import filters
import json { Json }
import sql { Row }
import server/db { Tx }
import server/http { Created, Staff }
import server/row
import server/verbs { Verbs }
import ./access { Operator }
import ./added { Added }
import ./counting { Rule }
import ./tree { Allowance, Name }

pub fn add_routes(edit router: http.Router<Text>) {
  router.query("GET /filters", list_filters)
  router.change("POST /filters", add_filter)
  router.change("PUT /filters/:id", replace_filter)
  router.change("DELETE /filters/:id", remove_filter)
}

// This is spelled out so that forgetting the allowance can't make data free.
type Effect = count | exclude
Effect is Json
Effect is Row

type Condition = Text where it.char_count() <= 1000

data Saved is Json, Row {
  id: Int,
  name: Name,
  priority: i32,
  condition: Condition,
  effect: Effect,
  allowance: Allowance?,
}

// In the order that they're tried.
fn load(edit tx: Tx) -> List<Saved> {
  tx.all<Saved>("select * from {access.all_filters()} order by priority, id")
}

pub fn rules(edit tx: Tx) -> List<Rule> {
  load(edit tx).map(saved => Rule {
    id: saved.id,
    name: saved.name,
    condition: filters.parse(saved.condition) catch _ { panic("a saved filter can be parsed") },
    allowance: saved.allowance,
  })
}

data Listing is Json { items: List<Saved> }

fn list_filters(_: Staff<Text>, edit tx: Tx) -> Listing { Listing { items: load(edit tx) } }

data NewFilter is Json {
  name: Name,
  priority: i32,
  condition: Condition,
  effect: Effect,
  allowance: Allowance?,
  allow_unsold: Bool = false,
}

fn NewFilter.check(self) {
  counting.check_condition(@condition)
  error.check(
    (@effect is :count) == (@allowance is not none),
    "a filter that counts needs an allowance, and one that excludes can't have one",
  )
}

// A misspelt allowance would have every plan's events refused for good. Call this after the write,
// which it rolls back, so that the database's 400 or 404 comes first.
fn NewFilter.check_sold(self, edit tx: Tx, operator: Operator) {
  allowance = @allowance else return
  if not @allow_unsold and not access.hold_if_sold(edit tx, operator, allowance) {
    fail error.conflict("no plan has that allowance", code: "unknown_allowance")
  }
}

spec fn may_be_saved(new: NewFilter) -> Bool {
  new.allow_unsold or new.allowance is none or any access.hold_if_sold(_, _, sold) returned true {
    new.allowance is some(named) and named == sold
  }
}

fn add_filter(operator: Operator, edit tx: Tx, new: NewFilter) -> Created<Added> {
  claim if succeeds { may_be_saved(new) }

  new.check()
  added = tx.execute_one<Added>("""
    insert into {access.filters_for(operator)} (name, priority, condition, effect, allowance)
    values ({new.name}, {new.priority}, {new.condition}, {new.effect}, {new.allowance}) returning id
    """)
  new.check_sold(edit tx, operator)
  Created(row.required(added))
}

data Consent is http.Query { allow_uncounted: Bool = false }

fn replace_filter(operator: Operator, edit tx: Tx, id: Int, consent: Consent, new: NewFilter) {
  claim if succeeds { may_be_saved(new) }

  new.check()
  keep_counted(edit tx, operator, id, consent, locked_tx => {
    locked_tx.must_change("""
      update {access.filters_for(operator)} set name = {new.name}, priority = {new.priority},
        condition = {new.condition}, effect = {new.effect}, allowance = {new.allowance}
      where id = {id}
      """)
    new.check_sold(edit locked_tx, operator)
  })
}

fn remove_filter(operator: Operator, edit tx: Tx, id: Int, consent: Consent) {
  keep_counted(edit tx, operator, id, consent, locked_tx => {
    locked_tx.must_change("delete from {access.filters_for(operator)} where id = {id}")
  })
}

// Runs a change to one filter, and rolls it back if that was the last to count against an allowance
// that's sold, whose data would then be free. The change's own refusals come first. Changes take
// turns, or two at once could each rely on the other's filter.
fn keep_counted(
  edit tx: Tx,
  operator: Operator,
  id: Int,
  consent: Consent,
  change: fn(edit Tx) fails error.Error,
) {
  access.lock_filters(edit tx, operator)
  was = tx.find<Saved>(access.all_filters(), id)
  change(edit tx)

  allowance = was?.allowance else return
  if consent.allow_uncounted or load(edit tx).any(saved => saved.allowance == allowance) { return }
  if access.hold_if_sold(edit tx, operator, allowance) {
    fail error.conflict(
      "no other filter counts against that allowance, so send ?allow_uncounted=true if its data is meant to be free",
      code: "last_filter",
    )
  }
}
