import tasks
import server/scenarios { becomes_true, wait }
import ./testing/clock { moment, restart_at, wait_until }
import ./testing/families { new_family, with_family }
import ./testing/metering { send }
import ./testing/people { admin }
import ./testing/postgres { adds_up, held_up, lock_at, make_reset_due, stored }

with scenarios

test "usage is cleared on a plan's own billing day, and not before" {
  with_family((family, meter) => {
    other = new_family("bo", billing_day: 16)
    _ = send(meter, "a", family.tam, 40)
    _ = send(meter, "b", other.tam, 30)
    restart_at("2027-03-14T23:59:50Z")
    wait(5s)
    expect stored() == ["1 2027-03-15 40", "1 2027-03-16 30"]
    wait(10s)
    expect stored() == ["2 2027-04-15 0", "1 2027-03-16 30"]
    expect family.plan.shown("remaining_bytes") == [100, 60, 40, 40, 70, 90, 30, 20]

    // An id from the last cycle still isn't charged again.
    expect send(meter, "a", family.tam, 40).text_at("outcome") == "charged"
    expect send(meter, "c", family.tam, 39).text_at("outcome") == "charged"
    expect family.used() == [39, 39, 39, 0, 0, 0, 0, 0] and adds_up()
  })
}

test "after months away, a plan is reset once, until its next billing day" {
  with_family((family, meter) => {
    _ = send(meter, "a", family.tam, 40)
    restart_at("2027-07-20T12:00:00Z")
    expect becomes_true(10s, () => stored() == ["2 2027-08-15 0"])
  })
}

test "a request that gets there before the job sees the new cycle, and the job doesn't undo it" {
  with_family((family, meter) => {
    _ = send(meter, "a", family.tam, 40)
    make_reset_due()
    expect family.used()[0] == 0
    expect stored() == ["1 2027-03-01 40"]  // so the job hasn't run yet
    expect send(meter, "b", family.tam, 7).text_at("outcome") == "charged"
    wait(10s)
    expect stored() == ["2 2027-03-15 7"] and adds_up()
  })
}

test "a limit that's booked once the reset is due waits for the cycle after" {
  with_family((family, meter) => {
    cap = family.plan.quota(family.tam_cap)
    _ = send(meter, "a", family.tam, 40)
    expect cap.book(10).status() == 204
    make_reset_due()
    expect family.plan.shown("limit_bytes")[2] == 10 and family.plan.booked()[2] is none
    expect stored() == ["1 2027-03-01 40"]  // so the job hasn't run yet

    expect cap.book(25).status() == 204
    wait(10s)
    expect family.plan.shown("limit_bytes")[2] == 10 and family.plan.booked()[2] == 25
    restart_at("2027-03-15T00:00:00Z")
    expect family.plan.shown("limit_bytes")[2] == 25 and family.plan.booked()[2] is none
  })
}

test "a removed member's refusal is kept in their own plan, and in the cycle that it's dated in" {
  with_family((family, meter) => {
    other = new_family("bo")
    expect other.plan.holder.delete(other.plan.path("/members/{other.tam}")).status() == 204
    restart_at("2027-03-16T00:00:00Z")
    expect send(meter, "a", other.tam, 5).text_at("reason") == "member_removed"

    kept = admin().get(other.plan.path("/events"))
    expect kept.int_at("items.0.cycle") == 2
    expect kept.text_at("items.0.received_at").starts_with("2027-03-16")
    expect admin().get(family.plan.path("/events")).int_at("items.size") == 0
    expect send(meter, "a", family.tam, 5).text_at("code") == "id_reused"
  })
}

test "charges that race with the reset all count in the new cycle" {
  with_family((family, meter) => {
    _ = send(meter, "a", family.tam, 40)
    restart_at("2027-03-14T23:59:50Z")
    wait_until("2027-03-15T00:00:00Z")
    simulate(only: [], () => {
      outcomes = tasks.map_index(4, i => {
        wait(250ms * i)
        send(meter, "e{i}", family.tam, 10).text_at("outcome")
      })

      expect outcomes.all(outcome => outcome == "charged")
    })

    wait(10s)
    expect stored() == ["2 2027-04-15 40"] and adds_up()
  })
}

test "wherever an event is waiting at midnight, it's charged to the cycle that it's dated in" {
  step = each(0..6)
  with_family((family, meter) => {
    midnight = moment("2027-03-15T00:00:00Z")
    restart_at("2027-03-14T23:59:50Z")
    wait_until("2027-03-14T23:59:59Z")
    reply = held_up(lock_at(step), () => send(meter, "a", family.tam, 5), () => wait(3s))
    expect reply.text_at("outcome") == "charged"

    kept = admin().get(family.plan.path("/events"))
    received_at = moment(kept.text_at("items.0.received_at"))
    (cycle, used) = if received_at < midnight { (1, 0) } else { (2, 5) }
    expect kept.int_at("items.0.cycle") == cycle
    expect (cycle == 1) == (step > 2)  // An event that has its plan's lock keeps the reset waiting.
    expect becomes_true(10s, () => stored() == ["2 2027-04-15 {used}"]) and adds_up()
  })
}
