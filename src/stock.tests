import test_tabs { css }
import server/scenarios
import ./account { joined, signed_in }
import ./main { play }
import ./wood { Variety }

with scenarios, test_tabs

const comice = Wood { name: "Comice", fruit: :pear, on_hand: 4, kind: :variety(Variety {}) }

test "a grower adds a root and a variety, and each is listed in its own table" {
  play(() => {
    tab = signed_in("admin").open_tab("/stock")
    tab.click("Add a root")
    tab.type("Name", " Quince A ")
    tab.type("Fruit", "pear")
    tab.type("Pieces on hand", "3")
    tab.type("Height of the tree", "half")
    tab.click("Clay")
    tab.click("Add to stock")

    tab.click("Add a variety")
    tab.type("Name", "Old Home")
    tab.type("Fruit", "pear")
    tab.type("Pieces on hand", "7")
    tab.type("Description for gardeners", "Joins almost anything.")
    tab.click("Gardeners can order it")
    tab.click("Add to stock")

    expect tab.texts(css("section[aria-label=Roots] td"))
      == ["Quince A", "Pear", "Half-standard, 3.5 to 5 m", "Loam, Clay", "3"]
    expect tab.texts(css("section[aria-label=Varieties] td"))
      == ["Old Home Bridge only", "Pear", "Joins almost anything.", "7"]
  })
}

test "a root needs a soil, and a count that isn't negative" {
  play(() => {
    tab = signed_in("admin").open_tab("/stock")
    tab.click("Add a root")
    tab.type("Name", "M9")
    tab.type("Pieces on hand", "-1")
    tab.click("Loam")
    tab.click("Add to stock")
    expect tab.is_visible("Enter a number from 0 to 1,000,000.")
    expect tab.is_visible("Tick each soil that this root tolerates.")
  })
}

test "no two woods have the same name, whatever the capitals or spaces" {
  play(() => {
    grower = signed_in("admin")
    _ = grower.send(Server.stock.add(comice))
    expect grower.send(Server.stock.add(Wood { ..comice, name: " COMICE" })) fails e
      and e.message == "Comice is already in the stock list."
  })
}

test "a gardener can't see the stock or add to it" {
  play(() => {
    ann = joined("ann")
    expect not ann.open_tab("/").is_visible("Stock")
    expect ann.send(Server.stock.list()) fails e and e.kind is :forbidden
    expect ann.send(Server.stock.add(comice)) fails e and e.kind is :forbidden
  })
}
