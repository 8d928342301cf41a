import test_tabs { BrowserTab, css }
import server/scenarios { anonymous }
import ./account { joined }
import ./helpers { recount }
import ./main { play }
import ./sample { open_nursery }

with scenarios, test_tabs

fn answer(tab: BrowserTab, variety: Str) -> Text {
  tab.texts(css("[aria-label='{variety} offer'] .answer p")).join(" ")
}

test "each variety is answered for the garden that's chosen, and the possible ones come first" {
  play(() => {
    _ = open_nursery()
    tab = joined("ann").open_tab("/")
    expect tab.is_visible("10 of 11 varieties can be made for this garden.")
    expect answer(tab, "Williams") == "On Pyrodwarf Last one"
    expect answer(tab, "Conference") == "On Quince A"
    expect answer(tab, "Moorpark") == "On Pixy Bridged"

    tab.click("Clay")
    expect tab.is_visible("6 of 11 varieties can be made for this garden.")
    expect answer(tab, "Williams") == "On Quince A Bridged"
    expect tab.texts(css(".offer h3")) == [
      "Ashmead's Kernel", "Bramley", "Discovery", "Comice", "Conference", "Williams",
      "Egremont Russet", "Cambridge Gage", "Victoria", "Moorpark", "Stella",
    ]
  })
}

test "a gardener is told why a tree can't be made, and is offered the heights that can" {
  play(() => {
    recount(open_nursery(), "Pyrodwarf", 0)
    tab = joined("ann").open_tab("/?soil=chalk")
    expect answer(tab, "Egremont Russet") == "We have no more of this wood."
    expect answer(tab, "Williams") == "The root or bridge that it needs has run out."
    expect answer(tab, "Bramley") == "None of our roots for this garden will carry it."
    expect tab.texts(css("[aria-label='Bramley offer'] button"))
      == ["Try Half-standard", "Try Standard"]
    tab.click("Try Bramley as a Standard")
    expect answer(tab, "Bramley") == "On M25" and tab.is_checked("Standard")
  })
}

test "a new nursery has nothing to offer, and a visitor has to sign in to look" {
  play(() => {
    expect joined("ann").open_tab("/").is_visible("The nursery hasn't listed any varieties yet.")
    expect anonymous().send(Server.shop.offers(:bush, :loam)) fails e and e.kind is :signed_out
  })
}
