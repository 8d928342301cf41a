import calls { Seen }
import test_tabs
import server/scenarios { TestClient }
import ../share/garden { Fruit }
import ./account { joined, signed_in }
import ./main { play }
import ./wood { Kind, Root, Variety, Wood }

with scenarios, test_tabs

const variety = Kind.variety(Variety {})
const root = Kind.root(Root { height: :bush, soils: [:loam] })

fn add(grower: TestClient, name: Str, fruit: Fruit, kind: Kind) -> Text {
  grower.send(Server.stock.add(Wood { name, fruit, on_hand: 1, kind }))
}

test "a tick approves a pair one way up, and a second press withdraws it" {
  play(() => {
    grower = signed_in("admin")
    (upper, lower) =
      (add(grower, "Williams", :pear, variety), add(grower, "Comice", :pear, variety))
    tab = grower.open_tab("/pairs")
    tab.click("Williams on Comice")
    expect grower.send(Server.pairs.list()) == [ApprovedPair { upper, lower }]
    expect tab.attribute("Williams on Comice", "aria-pressed") == "true"
    expect tab.attribute("Comice on Williams", "aria-pressed") == "false"
    expect not tab.is_visible("Comice on Comice")
    tab.click("Williams on Comice")
    expect grower.send(Server.pairs.list()).is_empty()
  })
}

test "another fruit's root is shown on request, and stays once it's in a pair" {
  play(() => {
    grower = signed_in("admin")
    _ = add(grower, "Moorpark", :apricot, variety)
    _ = add(grower, "Pixy", :plum, root)
    tab = grower.open_tab("/pairs")
    expect not tab.is_visible("Moorpark on Pixy")
    tab.click("Show other fruits' wood")
    tab.click("Moorpark on Pixy")
    tab.click("Show other fruits' wood")
    expect tab.is_visible("Moorpark on Pixy")
  })
}

test "a pair has a variety on top, and some other wood from the stock below" {
  play(() => {
    grower = signed_in("admin")
    (comice, quince) = (add(grower, "Comice", :pear, variety), add(grower, "Quince", :pear, root))
    expect grower.send(Server.pairs.approve(quince, comice)) fails e
      and e.message == "A root can't go on top of other wood."
    expect grower.send(Server.pairs.approve(comice, comice)) fails e
      and e.message == "A variety can't be its own bridge."
    expect grower.send(Server.pairs.approve(comice, "gone")) fails e and e.kind is :not_found
    expect joined("ann").send(Server.pairs.approve(comice, quince)) fails e and e.kind is :forbidden
  })
}

test "removing a wood removes its pairs, and no others" {
  play(() => {
    grower = signed_in("admin")
    (comice, quince) = (add(grower, "Comice", :pear, variety), add(grower, "Quince", :pear, root))
    hardy = add(grower, "Hardy", :pear, variety)
    grower.send(Server.pairs.approve(comice, quince))
    grower.send(Server.pairs.approve(hardy, comice))
    grower.send(Server.pairs.approve(hardy, quince))
    grower.send(Server.stock.remove(Seen.of(grower.send(Server.stock.list())[0])))
    expect grower.send(Server.pairs.list()) == [ApprovedPair { upper: hardy, lower: quince }]
  })
}
