// Every link has to open the screen that it names.
import test_tabs { BrowserTab, css }
import server/scenarios { TestClient }
import ./account { joined }
import ./helpers { checking_out, order_tree, put_in_basket }
import ./main { play }
import ./sample { open_nursery }

with scenarios, test_tabs

const shop_heading = "A fruit tree made for your garden"

test "Shop opens the shop, for a gardener and a grower, on a wide screen and a phone" {
  play(() => {
    (grower, ann) = (open_nursery(), joined("ann"))
    _ = order_tree(ann, "Bramley", :loam)
    width = each(1280, 390)
    visits: List<(TestClient, List<Text>)> = [
      (ann, ["/trees", "/basket", "/trees/1"]),
      (grower, ["/bench", "/orders", "/stock", "/pairs"]),
    ]

    for (user, paths) in visits {
      for path in paths {
        tab = user.open_tab(path)
        tab.resize(width, 800)
        tab.click("Shop")
        expect tab.address() == "/" and tab.texts(css("h1")) == [shop_heading]
        expect tab.texts(css("header nav [aria-current=page]")) == ["Shop"]
      }
    }
  })
}

// Where a link with these words has to lead, and that screen's heading. Order 1 is a Bramley, and
// orders 2 and 3 are a lot of one Victoria and one Stella.
table destination(words: Str) -> (Str, Str) {
  "The Grafting Bench" or "Shop" or "Add a tree" => ("/", shop_heading)
  "Order a tree" or "Back to the nursery" => ("/", shop_heading)
  "Basket" or "Basket (1)"                => ("/basket", "Basket")
  "My trees"                              => ("/trees", "My trees")
  "Bench"                                 => ("/bench", "Bench list")
  "Orders"                                => ("/orders", "All orders")
  "Stock"                                 => ("/stock", "Stock")
  "Pairs"                                 => ("/pairs", "Pairs that join")
  "People"                                => ("/people", "People")
  "Your account"                          => ("/account", "Your account")
  "Lot 2"                                 => ("/lots/2", "Lot 2")
  "No. 1" or "Bramley on M26"             => ("/trees/1", "Bramley")
  "No. 2" or "Victoria on Pixy"           => ("/trees/2", "Victoria")
  "No. 3" or "Stella on Gisela 5"         => ("/trees/3", "Stella")
  else                                    => panic("say where “{words}” leads")
}

// Checks the address of each link that's shown in `part`, and presses those that haven't been
// pressed on another screen.
fn follow_links(tab: BrowserTab, edit pressed: Set<Text>, part: Str, reveal_them: fn()) {
  start = tab.address()
  reveal_them()
  for words in tab.texts(css("{part} a")) {
    (address, heading) = destination(words)
    link = css("{part} a", text: words)
    expect tab.count(css("{part} a[href='{address}']", text: words)) == tab.count(link)
    if tab.count(link) > 1 or pressed.has(words) { continue }
    pressed.add(words)
    tab.click(link)
    expect tab.address() == address and tab.texts(css("h1")) == [heading]
    tab.visit(start)
    reveal_them()
  }
}

test "every link on every screen, and in the account menu, opens the screen that it names" {
  set_time_limit(3m)
  play(() => {
    (grower, ann) = (open_nursery(), joined("ann"))
    _ = order_tree(ann, "Bramley", :loam)
    for name in ["Victoria", "Stella"] { put_in_basket(ann, 1, name) }
    _ = ann.send(checking_out(ann))
    put_in_basket(grower, 1, "Bramley")

    tab = (if each(true, false) { ann } else { grower }).open_tab("/")
    tab.resize(each(1280, 390), 800)
    var pressed = Set<Text>()
    follow_links(tab, edit pressed, "[role=menu]", () => tab.click("Account menu"))
    for path in [
      "/", "/basket", "/trees", "/trees/2", "/lots/2", "/account", "/bench", "/orders", "/stock",
      "/pairs", "/people",
    ] {
      tab.visit(path)
      follow_links(tab, edit pressed, "body", () => {})
    }
  })
}
