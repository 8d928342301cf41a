# Reviews

## 2027-01-09, of commit 4d40cfa
Four bugs, all on the page. I found none in the server's answers or in what it saves.

### Bugs, worst first
Each was seen in Chromium against the built server, with the sample nursery.

**1. The "Shop" link does nothing, on every screen, for gardeners and growers.**
- *Input:* sign in, open "My trees" or "Basket", and press "Shop" in the navigation.
- *Right answer:* the shop opens, as the other links open their screens. It's where all ordering starts.
- *What it did:* the screen stayed, with no message. The console has "this link has data that doesn't fit
  in its address, such as an empty part of its path". The app's name in the header still leads to the shop.

**2. The bench list can hide most of its orders, with no way to page to them.**
- *Input:* set Bramley and M26 to 500, and order 101 Bramleys. On the bench list, set "Rows per page" to
  25, and mark one order grafted.
- *Right answer:* the other 100 can all be seen, or paged to. README.md says that the bench list has all
  the open orders.
- *What it did:* it showed 25 rows, for printing too. The page buttons, "Rows per page" and the line that
  says which rows are showing all went, so the list looks whole, though its tab says 100. From page 2 it
  showed only orders 27 to 51, and hid the oldest. A reload brings them back.

**3. A basket is ordered with trees whose quantity the gardener has just set to 0.**
- *Input:* put 5 Discovery and 2 Bramley in a basket, as bushes for loam. On its screen, type 0 as
  Discovery's quantity, and then press "Order 7 trees" without leaving the field first.
- *Right answer:* no Discovery is ordered. A quantity that's refused should stop the order, since the
  screen no longer asks for 5. Typing 2 there and pressing the same button orders 2 Discovery, and not 5.
- *What it did:* it ordered all 7 and reserved their wood. The lot's screen then showed both "Thank you"
  and "Enter a quantity of 1 or more." The same 7 are ordered after typing 101 or "abc", and with no
  warning at all after emptying the field.

**4. A grower is told that a mark may not have been saved, when it was.**
- *Input:* press "Mark grafted" on the bench list. While "Undo" is showing, load another address. (It
  happened after 1 and 4 seconds, and not after 12.)
- *Right answer:* no warning, since the server has answered and the page says "Order 4: Grafted".
- *What it did:* the browser asked whether to leave, and the next screen said "Your last change may not
  have been saved before you left. Please check."

### For the owner to decide
I saw each of these. They follow NOTES.md, or aren't ruled out by it, but could hurt someone.
- **Should "Add to basket" keep the note?** The shop's dialog has a note and a quantity. "Add to basket"
  drops the note, and "Order this tree" orders one tree whatever the quantity. Neither says so.
- **Should the bench list keep the note that came with the order?** It shows only the gardener's last
  words, so "Graft it low, please" gave way to a later "Thanks".
- **Should a recount be able to hold a tree that's been grafted, but not yet marked?** A grower grafts the
  last Pixy, and sets its count to 0 before marking. The order goes on hold, and can't be marked grafted
  until the count is put back. The other way round, "Not grafted yet" after a recount that already
  included the root makes one Gisela 5 into two.
- **Should a canceled graft still say what it's made of?** The tree stands in the yard, but its order no
  longer names the root or the bridge, and the root can't be saved.
- **Should a saved root be kept even if it needs a bridge?** This is the open question in NOTES.md. A
  Williams whose Quince A was saved took the only Pyrodwarf instead, the one bush root for pears on chalk.
- **May gardeners learn the counts?** A basket of 100 Conference told one that exactly 10 could be made.

### What I tried
- **The built server:** a visitor and another gardener on growers' calls and on others' orders and lots;
  12 callers saving one root, and 12 ordering the last root; a repeated call, before and after a kill;
  emails across that restart; odd names of woods and people; and odd pages and searches of all orders.
- **The page:** each screen's links, double clicks on marks, an offer that changes in an open dialog, a
  count that changes while it's edited, stale ticks, and the bench list on a phone and for printing.
- **Baskets:** 20,000 random ones of up to 100 trees, among up to 21 roots and 43 varieties. None hung,
  panicked or was too tangled.
- **Size:** 300 varieties and 15,000 bridged orders. The server sent the bench list in 1.1 s, and a
  recount, and canceling them all with the longest reason, each took under a second.
- **Not tried:** a real mail relay, or one that's slow or failing.
