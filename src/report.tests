import test_tabs
import server/scenarios
import ./main { play }
import ./shop { accepting, counting, line_of, moving, open_shop }

test "the download has a stock figure only where one was accepted" with scenarios, test_tabs {
  play(() => {
    shop = open_shop()
    _ = shop.ann.send(counting(shop.milk, 35, "08:30"))
    _ = shop.ann.send(moving(shop.milk, :sale, 3, "08:10"))
    _ = shop.sue.send(counting(shop.tea, 9, "07:30"))
    shop.sue.send(accepting(line_of(shop.sue, shop.milk)))
    tab = shop.sue.open_tab("/results")
    tab.click("Download")
    rows = csv.rows(tab.downloads()[0].text(), ',')
    expect rows[1..].map(row => row.join(",")) == [
      "Tea,,Aisle 1,Ready,9,2027-03-01 07:30,sue,2027-03-01 08:00,,10,",
      "Milk,M1,Chiller,Accepted,35,2027-03-01 08:30,ann,2027-03-01 08:00,38,40,-2",
    ]
    expect shop.ann.send(Server.report.as_csv(1)) fails e and e.kind is :forbidden
  })
}
