import server/access_test { Customer }
import server/scenarios { anonymous }
import server/two_worlds
import ./account { joined, signed_in }
import ./items { Details }
import ./main { play }
import ./people { invited }
import ./shop { counting, moving, plan_for }
import ./stocktakes
import ./item_import
import ./pastes
import ./till_shop { saving, till_text }

// Everyone works on the same stocktakes, so this is about roles. It finds each export by itself.
test "each route refuses the roles that may not use it" with scenarios {
  set_time_limit(5m)
  access_test.run(play, set_up_users, [:shared("/*")])
}

// The test above lets a `:shared` route send anything. This one plays a scene twice, changing only
// a secret, and fails if any route then sends an outsider something different.
test "only supervisors can tell what a member's email address is" with scenarios {
  set_time_limit(5m)
  two_worlds.run(play, worlds => {
    (admin, (bo, _)) = (signed_in("admin"), invited("bo"))
    _ = worlds.secretly_either(
      owner: admin,
      outsiders: [bo, anonymous()],
      () => admin.post_call(Server.people.invite("Ann", "ann@example.com", :staff)),
      () => admin.post_call(Server.people.invite("Ann", "amy@example.com", :staff)),
    )

    plan = plan_for("08:00")
    _ = admin.send(Server.stocktakes.open(plan))
    milk = admin.send(Server.items.add(1, Details { name: "Milk" }))
    seen = admin.send(Server.pastes.preview(1, till_text([])))
    for outsider in [copy bo, anonymous()] {
      _ = outsider.post_call(counting(milk, 1, "08:30"))
      _ = outsider.post_call(moving(milk, :sale, 1, "08:10"))
      _ = outsider.post_call(Server.stocktakes.open(plan))
      _ = outsider.post_call(Server.stocktakes.replan(1, calls.Edit.of(plan, plan)))
      _ = outsider.post_call(Server.item_import.paste(1, "Name\nTea"))
      _ = outsider.post_call(Server.item_import.copy_previous(1))
      _ = outsider.post_call(saving(till_text([]), seen))
    }
  })
}

// List what a lower role may use after `except`, so that a route that's added later is refused too.
const only_for_members = """
  /_calls/* except /_calls/account/sign_in /_calls/account/join /_calls/reset/* /_calls/session
  /_calls/sign_out
  """

const only_for_supervisors = """
  /_calls/* except /_calls/account/* /_calls/reset/* /_calls/session /_calls/sign_out
  /_calls/stocktakes/list /_calls/stocktakes/one /_calls/stocktakes/zones
  /_calls/results/open_sheet /_calls/results/sheet /_calls/history/of_item /_calls/movement_log/page
  /_calls/entries/count /_calls/entries/log /_calls/entries/strike
  """

const only_for_admins = """
  /_calls/people/* except /_calls/people/list /_calls/people/invite /_calls/people/withdraw
  /_calls/people/set_disabled
  """

// This is called for each of two users, on one server. If the test can't make an export work, it
// prints a line to add here, and a release waits for that.
fn set_up_users(name: Str) -> Customer {
  (user, signed_out, admin) = (joined(name), joined("old-{name}"), signed_in("admin"))
  expect signed_out.post("/_calls/sign_out", "").status() == 204
  ((clerk, _), (leaver, leaver_id)) =
    (invited("clerk-{name}", :supervisor), invited("left-{name}", :supervisor))
  Customer {
    people: [copy user],
    staff: [copy admin, copy clerk],
    staff_only: ["/_calls/people/*"],
    refused: [
      (signed_out, only_for_members),
      (user, only_for_supervisors),
      (clerk, only_for_admins),
    ],
    leavers: [(leaver, admin.new_call(Server.people.set_disabled(leaver_id, true)))],
  }
}
