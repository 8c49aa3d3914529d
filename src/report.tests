import calls { Seen }
import test_tabs
import server/scenarios
import ./items { Details }
import ./main { play }
import ./on_screen { says }
import ./shop { accepting, closing, counting, line_of, moving, open_shop, plan_for, supervisor }
import ./stocktakes { Plan }

test "the download has a stock figure only where one was accepted" with scenarios, test_tabs {
  play(() => {
    shop = open_shop()
    _ = shop.ann.send(counting(shop.milk, 35, "08:30"))
    _ = shop.ann.send(moving(shop.milk, :sale, 3, "08:10"))
    _ = shop.sue.send(counting(shop.tea, 9, "07:30"))
    shop.sue.send(accepting(line_of(shop.sue, shop.milk)))
    tab = shop.sue.open_tab("/results")
    tab.click("Download")
    rows = csv.rows(tab.downloads()[0].text(), ',')
    expect rows[1..].map(row => row.join(",")) == [
      "Tea,,Aisle 1,Ready,9,2027-03-01 07:30,sue,2027-03-01 08:00,,10,",
      "Milk,'M1,Chiller,Accepted,35,2027-03-01 08:30,ann,2027-03-01 08:00,38,40,-2",
    ]
    expect shop.ann.send(Server.report.as_csv(1)) fails e and e.kind is :forbidden
  })
}

test "an accepted figure can't be downloaded until its moment" with scenarios, test_tabs {
  play(() => {
    shop = open_shop("18:00")
    scenarios.wait(3h)
    _ = shop.ann.send(counting(shop.tea, 40, "11:00"))
    tab = shop.sue.open_tab("/results")
    tab.click("Download")
    expect csv.rows(tab.downloads()[0].text(), ',')[1].join(",")
      == "Tea,,Aisle 1,Ready,40,2027-03-01 11:00,ann,2027-03-01 18:00,,10,"

    shop.sue.send(accepting(line_of(shop.sue, shop.tea)))
    for pause in [5h + 59m, 1m] {
      tab.click("Download")
      expect tab.downloads().size == 1 and says(tab, "The official moment hasn't come yet")
      test_tabs.wait(pause)
    }

    tab.click("Download")
    expect csv.rows(tab.downloads()[1].text(), ',')[1].join(",")
      == "Tea,,Aisle 1,Accepted,40,2027-03-01 11:00,ann,2027-03-01 18:00,40,10,30"
    expect not says(tab, "The official moment hasn't come yet")
  })
}

test "the download's times are on the shop's clock" with scenarios {
  play(() => {
    sue = supervisor()
    _ = sue.send(Server.stocktakes.open(Plan { ..plan_for("06:00"), zone: "Asia/Tokyo" }))
    _ = sue.send(Server.items.add(1, Details { name: "Milk" }))
    expect sue.send(Server.report.as_csv(1)).contains("2027-03-01 06:00")
  })
}

test "a result that's sent back leaves the download, even once the count is closed" with scenarios {
  play(() => {
    shop = open_shop()
    _ = shop.ann.send(counting(shop.milk, 35, "08:30"))
    shop.sue.send(accepting(line_of(shop.sue, shop.milk)))
    _ = shop.ann.send(moving(shop.milk, :sale, 3, "08:10"))
    shop.sue.send(closing(unsettled: 2))
    expect csv.rows(shop.sue.send(Server.report.as_csv(1)), ',')[2].join(",")
      == "Milk,'M1,Chiller,Sent back,35,2027-03-01 08:30,ann,2027-03-01 08:00,,40,"
  })
}

test "a code that looks like a date isn't turned into one by the spreadsheet" with scenarios {
  play(() => {
    sue = open_shop().sue
    _ = sue.send(Server.items.add(1, Details { name: "Marmalade", code: "MAR12" }))
    expect csv.rows(sue.send(Server.report.as_csv(1)), ',')[1][1] == "'MAR12"
  })
}

test "a name that looks like a formula doesn't run in the spreadsheet" with scenarios {
  play(() => {
    sue = open_shop().sue
    _ = sue.send(Server.items.add(1, Details { name: "=1+1" }))
    expect csv.rows(sue.send(Server.report.as_csv(1)), ',')[1][0] == "'=1+1"
  })
}
