import test_tabs { css }
import server/scenarios
import ./account { joined, signed_in }
import ./main { play }
import ./wood { Root, Variety }

with scenarios, test_tabs

const comice = Wood { name: "Comice", fruit: :pear, on_hand: 4, kind: :variety(Variety {}) }

test "a grower adds a root and a variety, and each is listed in its own table" {
  play(() => {
    tab = signed_in("admin").open_tab("/stock")
    tab.click("Add a root")
    tab.type("Name", " Quince A ")
    tab.type("Fruit", "pear")
    tab.type("Pieces on hand", "3")
    tab.type("Height of the tree", "half")
    tab.click("Clay")
    tab.click("Add to stock")

    tab.click("Add a variety")
    tab.type("Name", "Old Home")
    tab.type("Fruit", "pear")
    tab.type("Pieces on hand", "7")
    tab.type("Description for gardeners", "Joins almost anything.")
    tab.click("Gardeners can order it")
    tab.click("Add to stock")

    expect tab.texts(css("section[aria-label=Roots] td"))
      == ["Quince A", "Pear", "Half-standard, 3.5 to 5 m", "Loam, Clay", "3", "0", "3", "Edit"]
    expect tab.texts(css("section[aria-label=Varieties] td"))
      == ["Old Home Bridge only", "Pear", "Joins almost anything.", "7", "0", "7", "Edit"]
  })
}

test "a root needs a soil, and a count that isn't negative" {
  play(() => {
    tab = signed_in("admin").open_tab("/stock")
    tab.click("Add a root")
    tab.type("Name", "M9")
    tab.type("Pieces on hand", "-1")
    tab.click("Loam")
    tab.click("Add to stock")
    expect tab.is_visible("Enter a number from 0 to 1,000,000.")
    expect tab.is_visible("Tick each soil that this root tolerates.")
  })
}

test "no two woods have the same name, whatever the capitals or spaces" {
  play(() => {
    grower = signed_in("admin")
    _ = grower.send(Server.stock.add(comice))
    expect grower.send(Server.stock.add(Wood { ..comice, name: " COMICE" })) fails e
      and e.message == "Comice is already in the stock list."

    _ = grower.send(Server.stock.add(Wood { ..comice, name: "Old Home" }))
    expect grower.send(Server.stock.add(Wood { ..comice, name: "Old  Home" })) fails e
      and e.message == "Old Home is already in the stock list."
  })
}

table Gap    | text: Str {
  nothing    | ""
  space      | " "
  doubled    | "  "
  tab        | "\t"
  no_break   | "\u{a0}"
  zero_width | "\u{200b}"
}

// What someone types before each character of a name, and whether they use a capital.
type Typing = [(Gap, Bool); 5]

fn typed(name: Str, typing: Typing) -> Wood {
  var text = ""
  for i, (gap, is_capital) in typing {
    letter = name[i..i + 1]
    text.add(gap.text)
    text.add(if is_capital { letter.upper_ascii() } else { letter.lower_ascii() })
  }

  Wood { ..comice, name: text }
}

test "two names clash just when they have the same letters, however each was typed" (
  first: Typing,
  second: Typing,
) {
  var db = State {}
  db.woods.insert("listed", checked(db, "listed", typed("MM106", first)))
  db.woods.insert("other", checked(db, "other", typed("MM111", second)))
  expect checked(db, each("new", "other"), typed("MM106", second)) fails e
    and e.message.ends_with("is already in the stock list.")
  _ = checked(db, "listed", typed("MM106", second))
}

test "a wood can still be recounted if an older release let its name clash" {
  var db = State {}
  db.woods.insert("a", comice)
  db.woods.insert("b", Wood { ..comice, name: "Co mice" })
  expect checked(db, "a", Wood { ..comice, on_hand: 0 }) == Wood { ..comice, on_hand: 0 }
}

test "a grower recounts a wood, and then removes it" {
  play(() => {
    grower = signed_in("admin")
    _ = grower.send(Server.stock.add(comice))
    tab = grower.open_tab("/stock")
    tab.click("Edit Comice")
    tab.type("Pieces on hand", "9")
    tab.click("Save")
    expect grower.send(Server.stock.list())[0].wood == Wood { ..comice, on_hand: 9 }

    tab.click("Edit Comice")
    tab.click("Remove")
    tab.click("Remove it")
    expect grower.send(Server.stock.list()).is_empty() and not tab.is_visible("Save")
  })
}

test "a screen that's out of date can't overwrite a count, or remove the wood" {
  play(() => {
    grower = signed_in("admin")
    id = grower.send(Server.stock.add(comice))
    seen = copy grower.send(Server.stock.list())[0]
    _ = grower.send(Server.stock.update(id, Edit.of(comice, Wood { ..comice, on_hand: 2 })))
    expect grower.send(Server.stock.update(id, Edit.of(comice, Wood {
      ..comice,
      on_hand: 5,
    }))) fails e and e.code == "changed_elsewhere"

    expect grower.send(Server.stock.remove(Seen.of(seen))) fails e and e.code == "changed_elsewhere"
  })
}

test "a variety can't be turned into a root" {
  play(() => {
    grower = signed_in("admin")
    id = grower.send(Server.stock.add(comice))
    as_root = Wood { ..comice, kind: :root(Root { height: :bush, soils: [:loam] }) }
    expect grower.send(Server.stock.update(id, Edit.of(comice, as_root))) fails e
      and e.message == "A root can't become a variety, or a variety a root."
  })
}

test "a gardener can't see the stock or change it" {
  play(() => {
    (grower, ann) = (signed_in("admin"), joined("ann"))
    id = grower.send(Server.stock.add(comice))
    seen = Seen.of(grower.send(Server.stock.list())[0])
    expect ann.send(Server.stock.update(id, Edit.of(comice, comice))) fails e
      and e.kind is :forbidden
    expect ann.send(Server.stock.remove(seen)) fails e and e.kind is :forbidden
    expect not ann.open_tab("/").is_visible("Stock")
    expect ann.send(Server.stock.list()) fails e and e.kind is :forbidden
    expect ann.send(Server.stock.add(comice)) fails e and e.kind is :forbidden
  })
}
