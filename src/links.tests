// Every link has to open the screen that it names.
import test_tabs { css }
import server/scenarios { TestClient }
import ./account { joined }
import ./helpers { order_tree }
import ./main { play }
import ./sample { open_nursery }

with scenarios, test_tabs

const shop_heading = "A fruit tree made for your garden"

test "Shop opens the shop, for a gardener and a grower, on a wide screen and a phone" {
  play(() => {
    (grower, ann) = (open_nursery(), joined("ann"))
    _ = order_tree(ann, "Bramley", :loam)
    width = each(1280, 390)
    visits: List<(TestClient, List<Text>)> = [
      (ann, ["/trees", "/basket", "/trees/1"]),
      (grower, ["/bench", "/orders", "/stock", "/pairs"]),
    ]

    for (user, paths) in visits {
      for path in paths {
        tab = user.open_tab(path)
        tab.resize(width, 800)
        tab.click("Shop")
        expect tab.address() == "/" and tab.texts(css("h1")) == [shop_heading]
        expect tab.texts(css("header nav [aria-current=page]")) == ["Shop"]
      }
    }
  })
}
