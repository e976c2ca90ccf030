import tasks
import server/scenarios
import server/test_db
import ./main { with_server }
import ./testing/people { admin, new_staff }
import ./testing/replies { is_conflict }
import ./testing/selling { new_plan, wrong_handles }
import ./testing/stories { new_story_with_teens }

with scenarios

test "only operator staff change an allowance" {
  with_server(() => {
    ann = new_plan("ann")
    expect ann.allow(ann.holder, "domestic", 100).status() == 403
    expect ann.allow(new_staff("sam", :support), "domestic", 100).status() == 403
    root = ann.allow(admin(), "domestic", 100).int_at("id")
    expect ann.allow(admin(), "domestic", 200).int_at("id") == root
    expect admin().put("/plans/99/allowances/domestic", `{"limit_bytes":1}`).status() == 404

    expect ann.change(root, "limit_bytes", 999).text_at("code") == "is_allowance"
    expect ann.holder.delete(ann.path("/quotas/{root}")).status() == 403
    expect ann.holder.delete(ann.path("/allowances/domestic")).status() == 403
    pool = ann.pool(root, "Teens", 50).int_at("id")
    expect ann.holder.patch(ann.path("/quotas/{pool}"), `{"parent_id":null}`).status() == 400
    expect test_db.rows("select limit_bytes from quota where parent_id is null") == [[some("200")]]

    expect ann.holder.delete(ann.path("/quotas/{pool}")).status() == 204
    expect admin().delete(ann.path("/allowances/domestic")).status() == 204
    expect test_db.rows("select id from quota").is_empty()
  })
}

test "a holder can't reach another plan, or use its pools or members" {
  with_server(() => {
    (ann, bo) = (new_plan("ann"), new_plan("bo"))
    (anns_root, anns_member) = (ann.allow(admin(), "domestic", 9).int_at("id"), ann.member("Tam"))
    (bos_root, bos_member) = (bo.allow(admin(), "domestic", 9).int_at("id"), bo.member("Gus"))
    expect bo.holder.post(ann.path("/members"), `{"name":"Eve"}`).status() == 404
    expect bo.cap(anns_root, bos_member, 1).status() == 404
    expect bo.cap(bos_root, anns_member, 1).status() == 404
    expect bo.holder.delete(bo.path("/members/{anns_member}")).status() == 404
    expect bo.cap(bos_root, bos_member, 1).status() == 201
    expect bo.holder.delete(bo.path("/members/{bos_member}")).status() == 204
  })
}

test "when two pools are moved into each other at once, only one moves" {
  with_server(() => {
    ann = new_plan("ann")
    root = ann.allow(admin(), "domestic", 100).int_at("id")
    pools = [ann.pool(root, "A", 1).int_at("id"), ann.pool(root, "B", 1).int_at("id")]
    simulate(only: [], () => {
      statuses = tasks.map_index(2, i => ann.change(pools[i], "parent_id", pools[1 - i]).status())
      expect statuses.sorted() == [204, 409]
    })
  })
}

test "only whoever sets a limit books it or cancels that" {
  with_server(() => {
    ann = new_plan("ann")
    root = ann.allow(admin(), "domestic", 100).int_at("id")
    pool = ann.pool(root, "Teens", 50).int_at("id")
    expect ann.allowance(admin(), "domestic").book(0).status() == 204
    expect ann.quota(pool).book(1_000_000_000_000_000).status() == 204

    for (handle, status) in wrong_handles(ann, root, pool) {
      expect handle.book(7).status() == status and handle.cancel().status() == status
    }

    expect ann.quota(root).book(7).text_at("code") == "is_allowance"
    for limit in [-1, 1_000_000_000_000_001] { expect ann.quota(pool).book(limit).status() == 400 }
    expect test_db.rows("select next_limit_bytes from quota order by id")
      == [[some("0")], [some("1000000000000000")]]
  })
}

test "a PATCH makes all of its changes or none, and an empty one changes nothing" {
  with_server(() => {
    story = new_story_with_teens()
    expect story.outcome("e1", 200) == "charged"
    (ann, before) = (story.plan.holder, story.plan.get().body)
    (root, teens, cap) = (story.quota("domestic"), story.quota("Teens"), story.quota("Tam"))

    expect is_conflict(ann.patch(teens.path, `{"name":"Kids","limit_bytes":199}`), "below_usage")
    moved_and_named = json.object().put("parent_id", story.root).put("name", "Tom").finish()
    expect ann.patch(cap.path, moved_and_named).status() == 400
    expect ann.patch(teens.path, `{}`).status() == 204
    refused = ann.patch(root.path, `{}`)
    expect refused.status() == 403 and refused.text_at("code") == "is_allowance"
    expect story.plan.get().body == before
  })
}

test "a change that would break a tree says how, and changes nothing" {
  with_server(() => {
    story = new_story_with_teens()
    (plan, teens) = (story.plan, story.plan.quota_id("Teens"))
    roaming = plan.allow(admin(), "roaming", 0).int_at("id")
    before = plan.get().body

    expect is_conflict(plan.change(teens, "parent_id", roaming), "other_allowance")
    expect is_conflict(plan.change(teens, "parent_id", teens), "inside_itself")
    expect is_conflict(plan.cap(story.root, story.tam, 1), "has_cap")
    expect is_conflict(plan.holder.delete(plan.quota(teens).path), "not_empty")
    expect is_conflict(admin().delete(story.domestic().path), "not_empty")
    expect plan.get().body == before
  })
}
