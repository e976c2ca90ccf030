import server/scenarios
import ./main { with_server }
import ./testing/people { admin, new_holder, new_staff }
import ./testing/selling { new_plan, sell }

with scenarios

test "only operator staff sell a plan, to a holder who exists" {
  with_server(() => {
    (ann, operator) = (new_holder("ann"), new_staff("olga", :operator))
    expect sell(ann.client, ann.id).status() == 403
    expect sell(new_staff("sam", :support), ann.id).status() == 403
    expect sell(operator, "nobody").status() == 404
    for billing_day in [0, 32] { expect sell(operator, ann.id, billing_day).status() == 400 }
    expect sell(operator, ann.id).status() == 201
  })
}

test "staff list every plan, and a holder only their own" {
  with_server(() => {
    (ann, bo, support) = (new_holder("ann"), new_holder("bo"), new_staff("sam", :support))
    for holder in [ann, bo] { expect sell(admin(), holder.id).status() == 201 }
    expect support.get("/plans").int_at("items.size") == 2
    expect support.get("/plans?holder_id={bo.id}").text_at("items.0.holder_id") == bo.id
    expect ann.client.get("/plans").int_at("items.size") == 1
    expect ann.client.get("/plans?holder_id={bo.id}").int_at("items.size") == 0
  })
}

test "only its holder moves a plan's billing day, to a whole number from 1 to 31" {
  with_server(() => {
    ann = new_plan("ann")
    for day in ["0", "32", "-1", "20.5", `"21"`, "null", "true", "[20]"] {
      expect ann.holder.patch(ann.path(), "\{\"billing_day\":{day}}").status() == 400
    }

    // As for a new member, the caller is refused before the body is read.
    for body in [`{"billing_day":20}`, "\{}"] {
      expect admin().patch(ann.path(), body).status() == 404
      expect ann.holder.patch("/plans/99", body).status() == 404
    }

    expect ann.billing() == (15, 1, "2027-03-15")
    for (day, reset) in [(31, "2027-03-31"), (1, "2027-04-01")] {
      expect ann.move_day(day, allow_long_cycle: true).status() == 204
      expect ann.billing() == (day, 1, reset)
    }

    expect ann.move_day(15).status() == 204 and ann.billing() == (15, 1, "2027-03-15")
  })
}
