// Which allowance an event counts against, if any. Staff's filters are tried in order, and the
// first that the event passes decides.
import error
import filters { Filter, Value }
import json { Json }
import sql { Row }
import ./tree { Allowance, ByteCount, Name }

// What a meter says about an event. A filter can test these, and `bytes`.
pub data Traits { roaming: Bool, category: Name? = none, app: Name? = none, country: Name? = none }

pub Traits is Json
pub Traits is Row

pub fn fields_of(bytes: ByteCount, traits: Traits) -> filters.Record {
  Map.of_pairs([
    ("bytes", :int(bytes)),
    ("roaming", :bool(traits.roaming)),
    ("category", text_or_null(traits.category)),
    ("app", text_or_null(traits.app)),
    ("country", text_or_null(traits.country)),
  ])
}

fn text_or_null(text: Name?) -> Value { :text(text else return :null) }

// A saved filter, ready to use. One with no allowance excludes the events that pass it.
pub data Rule { id: Int, name: Name, condition: Filter, allowance: Allowance? }

fn Rule.passes(self, fields: filters.Record) -> Bool {
  @condition.matches(fields) else panic("a saved filter fits every event")
}

// Returns the position of the rule that decides.
pub fn first_passed(rules: [Rule], fields: filters.Record) -> Int? {
  claim if result is some(at) {
    0 <= at < rules.size and rules[at].condition.matches(fields) == true
  }

  claim every at in 0..(result else rules.size) { rules[at].condition.matches(fields) == false }

  rules.find_where(rule => rule.passes(fields))
}

// Fails with 400 unless `text` is a condition that's true or false of every event. Otherwise a slip
// such as `roaming = "yes"` would only show once an event reached it.
pub fn check_condition(text: Str) {
  example = fields_of(0, Traits { roaming: false, category: "a", app: "a", country: "a" })
  condition = filters.parse(text)
  is_too_deep = condition.paths() is none
  error.check(
    not is_too_deep and fits(condition, example),
    "a filter can compare bytes with a number, roaming with true or false, and category, app and country with text",
    code: "bad_condition",
  )
}

// `matches` stops at the first part that decides, so this tries each part by itself.
fn fits(condition: Filter, example: filters.Record) -> Bool {
  if condition.matches(example) is none { return false }
  match condition {
    :all_of(parts) | :any_of(parts) | :none_of(parts) => parts.all(part => fits(part, example))
    :one_of(operand, values) => values.all(value => {
      Filter.compare(operand, :equal, :value(value)).matches(example) is not none
    })
    :compare(_, _, _) | :is_null(_) => true
    :exists(_, _) => false
  }
}
