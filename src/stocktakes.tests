import tasks
import test_tabs
import server/scenarios
import ./account { join_by_form, joined }
import ./main { play }
import ./shop { plan_for, says, shown, supervisor }

with scenarios

test "a supervisor opens a count, and a phone in another zone shows the shop's time"
    with test_tabs {
  play(() => {
    tab = supervisor().open_tab("/counts")
    tab.type("Name", "Spring count")
    tab.type("Time", "18:00")
    tab.type("The shop's time zone", "Europe/Berlin")
    tab.click("Open the count")

    phone = test_tabs.open_blank_tab("phone")
    phone.set_time_zone("Asia/Tokyo")
    phone.visit("/counts")
    join_by_form(phone, "ann")
    expect shown(phone, ".list small") == ["Stock as at 6:00 PM on Mar 1, 2027"]
  })
}

test "staff aren't offered the form, and can't open a count without it" with test_tabs {
  play(() => {
    ann = joined("ann")
    expect says(ann.open_tab("/counts"), "There hasn't been a stock count yet.")
    expect ann.send(Server.stocktakes.open(plan_for("08:00"))) fails e and e.kind is :forbidden
  })
}

test "a mistyped year or an unknown zone is refused" {
  play(() => {
    sue = supervisor()
    expect sue.send(Server.stocktakes.open(plan_for("08:00", "2026-03-01"))) fails e
      and e.message == "That moment is over 21 days away. Check the date."
    expect sue.send(Server.stocktakes.open(Plan { ..plan_for("08:00"), zone: "Mars" })) fails e
      and e.message == "Choose one of the time zones in the list."
  })
}

test "of two supervisors who open a count at once, one is told about the other's" {
  play(() => {
    both = [supervisor("sue"), supervisor("sam")]
    replies = tasks.map_index(2, i => both[i].post_call(Server.stocktakes.open(plan_for("08:00"))))
    expect replies.count(reply => reply.status() == 200) == 1
    expect replies.count(reply => reply.contains("is still open")) == 1
  })
}
