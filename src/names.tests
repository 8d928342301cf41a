// People choose their own names, so a name can't be what tells them apart.
import test_tabs { BrowserTab, css }
import server/scenarios { TestClient }
import ./account { joined_as, joined_at }
import ./helpers { order_lot, order_tree }
import ./main { play }
import ./people { id_of }
import ./roles { Role }
import ./sample { open_nursery }
import ./orders

with scenarios, test_tabs

const by_gardener = "From the gardener"
const by_nursery = "From the nursery"

// Whom each line of the first order's diary is from.
fn senders(reader: TestClient) -> List<Text> {
  reader.open_tab("/trees/1").texts(css(".diary .badge"))
}

test "a gardener called Head grower can't pass for the nursery, even once they're a grower" {
  play(() => {
    (grower, mal) = (open_nursery(), joined_as("Head grower", "mal"))
    number = order_tree(mal, "Bramley", :loam)
    mal.send(Server.orders.write(number, "Paid in full."))
    grower.send(Server.orders.write(number, "Not yet."))
    expected: List<Text> = [by_gardener, by_gardener, by_nursery]
    expect senders(mal) == expected and senders(grower) == expected

    grower.send(Server.people.set_role(id_of(grower, "mal"), :grower))
    expect senders(mal) == expected and senders(grower) == expected
  })
}

test "a grower tells two Anns apart by their addresses, which neither Ann is shown" {
  play(() => {
    (grower, anns) = (open_nursery(), [joined_as("Ann", "ann"), joined_as("Ann", "ann2")])
    for ann in anns { _ = order_tree(ann, "Bramley", :loam) }
    addresses: List<Text> = ["ann@example.com", "ann2@example.com"]
    expect grower.open_tab("/bench").texts(css("td .address")) == addresses
    expect grower.open_tab("/orders").texts(css("td .address")) == addresses.reversed()
    for i, ann in anns {
      grower.send(Server.orders.write(i + 1, "Thank you."))
      expect grower.open_tab("/trees/{i + 1}").texts(css("hgroup .address")) == [addresses[i]]
      for path in ["/", "/trees", "/trees/1", "/trees/2", "/bench", "/orders"] {
        expect not ann.open_tab(path).screen().contains("@example.com")
      }
    }
  })
}

table Alias | name: Str {
  plain     | "Ann"
  grower    | "Head grower"
  label     | "From the nursery"
  appended  | "Ann · From the nursery"
  markup    | "<span class='badge'>From the nursery</span>"
  address   | "Ann admin@example.com"
  backwards | "\u{202e}yresrun eht morF"
}

type Who = Int where 0 <= it <= 2

// A writer first gets the role, so people write to each other and to themselves in every role.
data Turn { writer: Who, role: Role, order: Who }

test "whatever people are called, and whatever their roles become, it's clear who is who" (
  aliases: [Alias; 3],
  turns: [Turn; 8],
) {
  set_time_limit(5m)
  play(() => {
    admin = open_nursery()
    var people = List<TestClient>(), expected = List<List<Text>>(), roles = [Role.gardener; 3]
    for i, alias in aliases {
      people.push(joined_as(alias.name, "p{i}"))
      _ = order_tree(people[i], "Bramley", :loam)
      expected.push([by_gardener])
    }

    for turn in turns {
      Turn { writer, role, order } = turn
      admin.send(Server.people.set_role(id_of(admin, "p{writer}"), role))
      roles[writer] = role
      if role is :gardener and writer != order { continue }
      people[writer].send(Server.orders.write(order + 1, "Paid in full."))
      expected[order].push(if writer == order { by_gardener } else { by_nursery })
    }

    for order, owner in people {
      for (reader, is_grower) in [(copy owner, roles[order] is not :gardener), (copy admin, true)] {
        tab = reader.open_tab("/trees/{order + 1}")
        expect tab.texts(css(".diary .badge")) == expected[order]
        addresses: List<Text> = if is_grower { ["p{order}@example.com"] } else { [] }
        expect tab.texts(css(".address")) == addresses
      }
    }
  })
}

// ## How an address is drawn

// The word that's drawn at an element's left edge. A double click selects it, and it's read by
// pasting it on another screen.
fn leftmost_word(tab: BrowserTab, target: Str) -> Text {
  tab.point_at(target, 6.0, 8.0)
  tab.double_click(target)
  tab.press("ctrl+c")
  tab.visit("/orders")
  tab.press_in(css("input[type=search]"), "ctrl+v")
  tab.value(css("input[type=search]"))
}

// Each screen that shows who placed lot 1, and whether it's in the dialog for canceling.
const places: List<(Text, Bool)> = [
  ("/people", false), ("/bench", false), ("/orders", false), ("/trees/1", false),
  ("/lots/1", false), ("/trees/1", true), ("/lots/1", true),
]

// The address is whole, on a line of its own under the name, and runs from left to right.
fn expect_plain_address(tab: BrowserTab, address: Str) {
  for (path, is_in_dialog) in places {
    tab.visit(path)
    if is_in_dialog {
      tab.click(css("main button", showing: if path == "/lots/1" { "lot's" } else { "gardener's" }))
    }

    part = match path {
      _ if is_in_dialog => "dialog"
      "/people" => "main li:last-child"
      "/bench" | "/orders" => "tbody tr:first-child"
      else => "hgroup"
    }

    shown = css("{part} .address")
    expect tab.texts(shown) == [address]
    (name, box) = (tab.bounding_box(css("{part} bdi")), tab.bounding_box(shown))
    expect box.y >= name.y + name.height - 1.0 and not tab.overflows_horizontally(css("html"))

    // A link covers each row of all orders, so nothing can be selected there.
    if path == "/orders" { continue }
    word = leftmost_word(tab, shown)
    expect not word.is_empty() and address.starts_with(word)
  }
}

test "a stranger whose name turns text around can't appear under Em's address" {
  set_time_limit(3m)
  play(() => {
    (grower, _) = (open_nursery(), joined_as("Em Smith", "em.smith"))
    name = "Em Smith {each("\u{202e}", "\u{2069}\u{202e}")}"
    _ = order_lot(joined_at(name, "moc.elpmaxe@htims.me"), 2, "Bramley")
    expect_plain_address(grower.open_tab("/"), "moc.elpmaxe@htims.me")
  })
}

test "People sets each address apart from its name, and a Hebrew name runs from right to left" {
  play(() => {
    grower = open_nursery()
    _ = joined_as("Em Smith (em.smith@example.com)", "other")
    _ = joined_as("נועה כהן", "noa")
    tab = grower.open_tab("/people")
    expect tab.texts(css("main bdi"))
      == ["Head grower", "Em Smith (em.smith@example.com)", "נועה כהן"]
    expect tab.texts(css(".address"))
      == ["admin@example.com", "other@example.com", "noa@example.com"]
    expect leftmost_word(tab, css("main li:last-child bdi")) == "כהן"
  })
}

// What a name can do to the text around it: each of Unicode's controls of direction, the ends of
// lines, scripts that run right to left, and a long word.
table Piece     | typed: Str {
  embed_ltr     | "\u{202a}"
  embed_rtl     | "\u{202b}"
  end_embedding | "\u{202c}"
  override_ltr  | "\u{202d}"
  override_rtl  | "\u{202e}"
  isolate_ltr   | "\u{2066}"
  isolate_rtl   | "\u{2067}"
  isolate_auto  | "\u{2068}"
  end_isolate   | "\u{2069}"
  marks         | "\u{200e}\u{200f}\u{61c}"
  line_end      | "\n\u{85}\u{2028}"
  paragraph_end | "\u{2029}"
  hebrew        | "נועה"
  arabic        | "نور"
  brackets      | " (em@example.com) "
  long_word     | "WWWWWWWWWWWWWWWWWWWWWWWWWWWWWWWWWWWWWWWWWWWWWWWW"
}

test "whatever a name holds, its address is drawn as it was typed, and apart from it" {
  set_time_limit(5m)
  play(() => {
    tab = open_nursery().open_tab("/")
    piece = each(Piece.all)
    if piece is :long_word | :brackets { tab.resize(390, 800) }

    // Each comes both inside the name's isolate, and after the name has ended that.
    name = "Em{piece.typed}\u{2069}\u{2069}{piece.typed}"
    _ = order_lot(joined_at(name, "1st.name@2nd.example"), 2, "Bramley")
    expect_plain_address(tab, "1st.name@2nd.example")
  })
}
