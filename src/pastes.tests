import tasks
import server/scenarios { kill, start }
import ./history
import ./main { play }
import ./paste_plan { Choice, Effects, Named }
import ./shop {
  accept_milk, accepting, closing, counting, line_of, milk_history, milk_in, moving, plan_for,
  shop_at_noon, strike_at, supervisor,
}
import ./stocktakes { Plan }
import ./stocktakes
import ./item_import
import ./till_shop { paste, previewed, saving, till_text }

with scenarios

const morning = """
  Time,Code,Price,Quantity,Day,Receipt
  07:59:59,M1,1.20,5,2027-03-01,R1
  8:00,M1,1.20,1,2027-03-01,R2
  09:10:05,M1,1.20,1,2027-03-01,R3
  09:10:40,m1,1.20,1,2027-03-01,R3
  10:00,M1,1.20,-1,2027-03-01,R4
  11:30,M1,1.20,4,2027-03-01,R5
  11:30,X9,8.00,0.35,2027-03-01,R5
  """

test "a preview saves nothing, and saving applies the movements in between" {
  play(() => {
    shop = shop_at_noon()
    seen = previewed(shop, morning)
    expect seen.new == 5 and seen.already_there == 0 and seen.skipped.codes == ["X9"]
    expect milk_in(shop).figure == 40
    shop.sue.send(saving(morning, seen))
    working = shop.ann.send(Server.history.of_item(1, shop.milk))
    expect working.line.figure == 42
    expect working.steps.map(step => "{step.movement.kind.label} {step.movement.quantity}")
      == ["Return 1", "Sale 2", "Sale 1"]
  })
}

test "exports that repeat or overlap add only what's new, and one that disagrees is refused" {
  play(() => {
    shop = shop_at_noon()
    _ = paste(shop, morning)
    expect paste(shop, morning) == (0, 5) and milk_in(shop).figure == 42
    expect paste(shop, till_text(["r3,09:10,M1,2", "R6,09:10,M1,2"])) == (1, 1)
    expect milk_in(shop).figure == 44
    expect paste(shop, till_text(["R3,09:10,M1,2"], "2027-02-28")) == (1, 0)
    expect milk_in(shop).figure == 44

    corrected = till_text(["R2,08:00,M1,3"])
    expect previewed(shop, corrected) fails e
      and e.message.starts_with(
        "Line 2: For “Milk”, receipt R2 on 2027-03-01 has a sale of 3 at 08:00, but an earlier paste has a sale of 1 at 08:00."
      )
    expect previewed(shop, till_text(["R2,08:01,M1,1"])) fails e
      and e.message.contains("a sale of 1 at 08:01, but an earlier paste has a sale of 1 at 08:00")

    expect shop.sue.send(strike_at(shop, 2)).figure == 43
    expect paste(shop, morning) == (0, 5) and milk_in(shop).figure == 43
    expect paste(shop, corrected) == (1, 0) and milk_in(shop).figure == 46
    expect paste(shop, morning) == (0, 5) and milk_in(shop).figure == 46
  })
}

test "a sale that was also typed is struck out or kept, as the supervisor chooses" {
  play(() => {
    shop = shop_at_noon()
    _ = shop.ann.send(moving(shop.milk, :sale, 2, "09:12"))
    accept_milk(shop)
    text = till_text(["R1,09:10,M1,2"])
    expect paste(shop, text) fails e and e.message.starts_with("Choose whether")

    choice = each(Choice.strike, Choice.keep)
    seen = previewed(shop, text, choice)
    expect seen.new == 1
    shop.sue.send(saving(text, seen))
    working = milk_history(shop)
    named = seen.effects.map(effects => effects.sent_back.map(it => it.name).join(","))
    expect working.events.any(event => event.fact is :sent_back(_)) == (choice is :keep)
    match choice {
      :strike =>
        expect named == "" and working.line.status is :accepted and working.line.figure == 42
      :keep =>
        expect named == "Milk" and working.line.status is :sent_back and working.line.figure == 44
    }

    expect previewed(shop, text).questions.is_empty()
  })
}

test "movements that cancel out send nothing back, and one in the count's minute forces a recount" {
  play(() => {
    shop = shop_at_noon()
    shop.sue.send(accepting(shop.sue.send(counting(shop.tea, 10, "11:00"))))
    accept_milk(shop)
    text = till_text(["R1,09:00,M1,1", "R2,10:00,M1,-1", "R3,11:00:30,T1,1"])
    seen = previewed(shop, text)
    named = Named { id: shop.tea, name: "Tea" }
    expect seen.effects == Effects { sent_back: [named], to_recount: [named] }
    shop.sue.send(saving(text, seen))
    (milk, tea) = (milk_in(shop), line_of(shop.sue, shop.tea))
    expect tea.status is :clash and tea.figure is none and tea.was_accepted_as == 10
    expect milk.status is :accepted and milk.figure == 40

    // Tea isn't named again.
    expect previewed(shop, till_text(["R4,11:00,T1,1"])).effects
      == Effects { sent_back: [], to_recount: [] }
  })
}

test "a wrong row refuses the whole paste" {
  play(() => {
    shop = shop_at_noon()
    good = till_text(["R1,09:10,M1,2"])
    seen = previewed(shop, good)
    for row in [
      "2027-03-01,R2,12:01,M1,1",
      "01/03/2027,R2,09:00,M1,1",
      "2027-02-08,R2,07:59,M1,1",
      "2027-03-01,R2,09:00,M1,0",
      "2027-03-01,R2,09:00,M1,1.5",
      "2027-03-01,R2,09:00,M1,1000000",
      "2027-03-01,,09:00,M1,1",
    ] {
      expect previewed(shop, "{good}\n{row}") fails e and e.message.starts_with("Line 3: ")
      expect shop.sue.send(saving("{good}\n{row}", seen)) fails e
        and e.message.starts_with("Line 3: ")
    }

    expect milk_in(shop).figure == 40
  })
}

test "staff can't paste or undo, and nobody can in a closed stock count" {
  play(() => {
    shop = shop_at_noon()
    seen = previewed(shop, morning)
    expect shop.ann.send(Server.pastes.preview(1, morning)) fails e and e.kind is :forbidden
    expect shop.ann.send(saving(morning, seen)) fails e and e.kind is :forbidden
    _ = paste(shop, till_text(["R9,09:00,M1,2"]))
    expect shop.ann.send(Server.pastes.undo(1, 1)) fails e and e.kind is :forbidden
    shop.sue.send(closing(unsettled: 2))
    expect shop.sue.send(Server.pastes.undo(1, 1)) fails e and e.message.contains("has been closed")
    expect previewed(shop, morning) fails e and e.message.contains("has been closed")
    expect shop.sue.send(saving(morning, seen)) fails e and e.message.contains("has been closed")
  })
}

test "other work holds a paste up only if it changes the preview" {
  play(() => {
    shop = shop_at_noon()
    text = till_text(["R1,09:10,M1,2"])
    seen = previewed(shop, text)
    match each(0..3) {
      0 => {
        _ = shop.ann.send(counting(shop.tea, 10, "11:30"))
        _ = shop.ann.send(moving(shop.milk, :waste, 1, "09:10"))
        shop.sue.send(saving(text, seen))
        expect milk_in(shop).figure == 43
      }
      1 => {
        _ = shop.ann.send(moving(shop.milk, :sale, 1, "09:11"))
        expect shop.sue.send(saving(text, seen)) fails e and e.code == "changed_elsewhere"
        expect previewed(shop, text).questions.map(it => it.position) == [1]
        expect milk_in(shop).figure == 41
      }
      else => {
        supervisor("sam").send(accepting(milk_in(shop)))
        expect shop.sue.send(saving(text, seen)) fails e and e.code == "changed_elsewhere"
        expect milk_in(shop).figure == 40
      }
    }
  })
}

test "of two supervisors who save one row at once, one adds it" {
  play(() => {
    shop = shop_at_noon()
    text = till_text(["R1,09:10,M1,2"])
    (seen, both) = (previewed(shop, text), [copy shop.sue, supervisor("sam")])
    replies = tasks.map_index(2, i => both[i].post_call(saving(text, seen)))
    expect replies.count(reply => reply.status() == 200) == 1 and milk_in(shop).figure == 42
  })
}

test "a paste is saved whole or not at all, even if the server crashes or its disk fails" {
  set_time_limit(2m)
  play(() => {
    shop = shop_at_noon()
    _ = shop.ann.send(counting(shop.tea, 10, "11:00"))
    text = till_text(["R1,09:10,M1,2", "R1,09:10,T1,1"])
    seen = previewed(shop, text)
    _ = simulate(() => shop.sue.post_call(saving(text, seen)))
    kill()
    start([])
    expect paste(shop, text) is (2, 0) | (0, 2)
    expect milk_in(shop).figure == 42 and line_of(shop.sue, shop.tea).figure == 11
  })
}

test "an undo strikes out just what its paste added, which can then be pasted again" {
  play(() => {
    shop = shop_at_noon()
    second = till_text(["R1,09:00,M1,2", "R2,10:00,M1,3"])
    for text in [till_text(["R1,09:00,M1,2"]), second, second] { _ = paste(shop, text) }
    accept_milk(shop)
    supervisor("sam").send(Server.pastes.undo(1, 2))
    working = milk_history(shop)
    expect working.line.figure == 42 and working.line.was_accepted_as == 45
    expect working.events.map(event => event.struck_by else "") == ["", "", "sam", "", ""]

    expect paste(shop, second) == (1, 1)
    expect shop.sue.send(Server.pastes.undo(1, 2)) fails e
      and e.message.contains("already been undone")
    expect shop.sue.send(Server.pastes.undo(1, 4)) fails e and e.kind is :not_found
    expect milk_in(shop).figure == 45 and milk_in(shop).status is :sent_back
    expect shop.sue.send(Server.pastes.list(1))
        .map(it => "{it.number} {it.added} {it.undone_by else "-"}")
      == ["3 1 -", "2 1 sam", "1 1 -"]
  })
}

test "each stock count has its own pastes" {
  play(() => {
    shop = shop_at_noon()
    _ = paste(shop, morning)
    shop.sue.send(closing(unsettled: 2))
    id = shop.sue.send(Server.stocktakes.open(plan_for("08:00")))
    shop.sue.send(Server.item_import.copy_previous(id))
    seen = shop.sue.send(Server.pastes.preview(id, morning))
    shop.sue.send(Server.pastes.save(id, morning, Seen.of(seen)))
    shop.sue.send(Server.pastes.undo(id, 1))
    expect seen.new == 5 and milk_in(shop).figure == 42
    expect shop.sue.send(Server.pastes.list(1)) is [only] and only.undone_by is none
  })
}

test "a till movement holds the time zone until it's undone, even if it was pasted at once" {
  play(() => {
    shop = shop_at_noon()
    _ = shop.ann.send(strike_at(shop, 0))
    _ = paste(shop, till_text([each("R1,09:00,M1,2", "R1,12:00,M1,2")]))
    plan = plan_for("08:00")
    to_berlin =
      Server.stocktakes.replan(1, calls.Edit.of(plan, Plan { ..plan, zone: "Europe/Berlin" }))
    expect shop.sue.send(to_berlin) fails e and e.message.contains("undo its paste")
    shop.sue.send(Server.pastes.undo(1, 1))
    _ = shop.sue.send(to_berlin)
  })
}

test "a paste that disagrees with an earlier one is told its line, and both movements" {
  play(() => {
    shop = shop_at_noon()
    _ = paste(shop, till_text(["R1,09:00,M1,-1200"]))
    expect paste(shop, till_text(["R2,09:00,M1,1", "r1,09:05,M1,-1300"])) fails e
      and e.message
        == "Line 3: For “Milk”, receipt r1 on 2027-03-01 has a return of 1,300 at 09:05, but an earlier paste has a return of 1,200 at 09:00. If that one is wrong, strike it out first. Nothing has been saved."
  })
}

test "columns with a blank heading or another one are ignored" {
  play(() => {
    shop = shop_at_noon()
    _ = paste(shop, "Receipt,,Day,Time,Code,Price,Quantity\nR1,x,2027-03-01,09:00,M1,1.20,2")
    expect milk_in(shop).figure == 42
  })
}
