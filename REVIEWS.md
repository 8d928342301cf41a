# Reviews

Bugs 4, 7 and 8 are still open, and the others are mended. The owner has answered the questions: today's
behavior stands for each.

## 2027-01-09, of commit 4d40cfa
Four bugs, all on the page. I found none in the server's answers or in what it saves.

### Bugs, worst first
Each was seen in Chromium against the built server, with the sample nursery.

**1. The "Shop" link does nothing, on every screen, for gardeners and growers.**
- *Input:* sign in, open "My trees" or "Basket", and press "Shop" in the navigation.
- *Right answer:* the shop opens, as the other links open their screens. It's where all ordering starts.
- *What it did:* the screen stayed, with no message. The console has "this link has data that doesn't fit
  in its address, such as an empty part of its path". The app's name in the header still leads to the shop.

**2. The bench list can hide most of its orders, with no way to page to them.**
- *Input:* set Bramley and M26 to 500, and order 101 Bramleys. On the bench list, set "Rows per page" to
  25, and mark one order grafted.
- *Right answer:* the other 100 can all be seen, or paged to. README.md says that the bench list has all
  the open orders.
- *What it did:* it showed 25 rows, for printing too. The page buttons, "Rows per page" and the line that
  says which rows are showing all went, so the list looks whole, though its tab says 100. From page 2 it
  showed only orders 27 to 51, and hid the oldest. A reload brings them back.

**3. A basket is ordered with trees whose quantity the gardener has just set to 0.**
- *Input:* put 5 Discovery and 2 Bramley in a basket, as bushes for loam. On its screen, type 0 as
  Discovery's quantity, and then press "Order 7 trees" without leaving the field first.
- *Right answer:* no Discovery is ordered. A quantity that's refused should stop the order, since the
  screen no longer asks for 5. Typing 2 there and pressing the same button orders 2 Discovery, and not 5.
- *What it did:* it ordered all 7 and reserved their wood. The lot's screen then showed both "Thank you"
  and "Enter a quantity of 1 or more." The same 7 are ordered after typing 101 or "abc", and with no
  warning at all after emptying the field.

**4. A grower is told that a mark may not have been saved, when it was.**
- *Input:* press "Mark grafted" on the bench list. While "Undo" is showing, load another address. (It
  happened after 1 and 4 seconds, and not after 12.)
- *Right answer:* no warning, since the server has answered and the page says "Order 4: Grafted".
- *What it did:* the browser asked whether to leave, and the next screen said "Your last change may not
  have been saved before you left. Please check."

### For the owner to decide
I saw each of these. They follow NOTES.md, or aren't ruled out by it, but could hurt someone.
- **Should "Add to basket" keep the note?** The shop's dialog has a note and a quantity. "Add to basket"
  drops the note, and "Order this tree" orders one tree whatever the quantity. Neither says so.
- **Should the bench list keep the note that came with the order?** It shows only the gardener's last
  words, so "Graft it low, please" gave way to a later "Thanks".
- **Should a recount be able to hold a tree that's been grafted, but not yet marked?** A grower grafts the
  last Pixy, and sets its count to 0 before marking. The order goes on hold, and can't be marked grafted
  until the count is put back. The other way round, "Not grafted yet" after a recount that already
  included the root makes one Gisela 5 into two.
- **Should a canceled graft still say what it's made of?** The tree stands in the yard, but its order no
  longer names the root or the bridge, and the root can't be saved.
- **Should a saved root be kept even if it needs a bridge?** This is the open question in NOTES.md. A
  Williams whose Quince A was saved took the only Pyrodwarf instead, the one bush root for pears on chalk.
- **May gardeners learn the counts?** A basket of 100 Conference told one that exactly 10 could be made.

### What I tried
- **The built server:** a visitor and another gardener on growers' calls and on others' orders and lots;
  12 callers saving one root, and 12 ordering the last root; a repeated call, before and after a kill;
  emails across that restart; odd names of woods and people; and odd pages and searches of all orders.
- **The page:** each screen's links, double clicks on marks, an offer that changes in an open dialog, a
  count that changes while it's edited, stale ticks, and the bench list on a phone and for printing.
- **Baskets:** 20,000 random ones of up to 100 trees, among up to 21 roots and 43 varieties. None hung,
  panicked or was too tangled.
- **Size:** 300 varieties and 15,000 bridged orders. The server sent the bench list in 1.1 s, and a
  recount, and canceling them all with the longest reason, each took under a second.
- **Not tried:** a real mail relay, or one that's slow or failing.

## 2027-01-09, a second review, of commit 0766400
The program is the same as above, so those bugs and questions still stand. I looked where that review
didn't, and found four more bugs, all on the page. I found none in the server, its emails or its upgrades.

### Bugs, worst first
Each was seen in Chromium against the built server, starting from the sample nursery unless it says not.

**5. A stranger can appear under someone else's email address on the People screen, and be made a grower.**
- *Input:* Em joins as "Em Smith", at em.smith@example.com. A stranger joins at their own address,
  moc.elpmaxe@htims.me, with the name "Em Smith " followed by U+202E, the invisible character that turns
  text right to left. An admin opens People to make Em a grower. (The stranger needs an address that's
  Em's spelled backward, so this doesn't work for every address.)
- *Right answer:* the stranger's row shows moc.elpmaxe@htims.me, as the bench list does. Names needn't
  differ, so the address is all that an admin has to go by.
- *What it did:* it drew two rows that look the same, both "Em Smith (em.smith@example.com)". One press of
  "Make grower" on the wrong one let the stranger read the bench list, with another gardener's address.
  With U+2069 and then U+202E at the end of the name, an order's screen also shows its gardener's address
  backward, where NOTES.md says that growers see it.

**6. On a poor connection, the shop takes an order for the soil or height that was chosen before.**
- *Input:* open the shop, which starts at a bush for loam, and lose the connection for a few seconds.
  Meanwhile pick "Wet", choose Victoria and press "Order this tree". A connection that takes 4 s to answer
  does the same.
- *Right answer:* no tree is offered or ordered for a garden other than the one that's picked (rule 2).
  No bush Victoria can be made for wet soil.
- *What it did:* with "Wet" picked, it kept loam's cards, and said "10 of 11 varieties can be made for this
  garden", where 3 can. It ordered a Victoria on Pixy, which tolerates only loam, and saved the order as
  for loam. The dialog does say "happy in loam soil", but nothing says that this isn't what was picked.
  Likewise, picking "Dwarf" and pressing "Add to basket" added a bush.

**7. One spare root can bury the bench list under a notice for every bridged order.**
- *Input:* set Williams, Quince A and Beurré Hardy to 500, and Pyrodwarf to 0. Order three baskets of 100
  Williams, as bushes for loam. Set Pyrodwarf to 1, and open or print the bench list.
- *Right answer:* NOTES.md says that the bench list shows and prints 100 orders to a page. Before that
  recount, it printed on 6 sheets.
- *What it did:* it put 300 "no longer needs its bridge" notices above the table, for the orders of every
  page. The first row was 21,000 pixels down, and the printout took 26 sheets. In a nursery of 300
  varieties, 1,000 such orders took 73 sheets. With 15,000, which README.md has timed on the server, one
  "Mark grafted" took 33 s to show, against 3 s without the notices.

**8. On a phone, one long name hides all of its fruit's ticks on the Pairs screen.**
- *Input:* add an apple called "Reinette Grise de Saintonge (Haute Bonté), virus-free clone", which is
  within the 60 characters. Open Pairs on a screen that's 390 pixels wide.
- *Right answer:* the ticks can be seen and pressed, as they can with a name of 50 characters.
- *What it did:* the names covered the chart, however it was scrolled. None of the 24 ticks under "On a
  root" could be pressed, for that apple or any other.

### For the owner to decide
I saw each of these too. NOTES.md doesn't rule them out, but they could hurt someone.
- **Should anyone be told when a grafted tree's root turns out not to suit its garden?** A Stella was
  grafted on Gisela 5, as a bush for loam. The grower then corrected Gisela 5 to a standard, for sand
  only. The order still said "Gisela 5 makes a bush tree, 2.5 to 3.5 m tall, and is happy in loam soil",
  and its diary said nothing.
- **Should a gardener be emailed when a held order gets wood again?** They aren't, so the last that they
  hear until the tree is ready is that it's on hold.
- **Should failing ticked grafts say that their roots are written off?** The dialog for one order says so,
  and offers to save the root. The one for ticked orders never mentions roots, even if just one is
  ticked, and it can't be undone.
- **Should the list of all orders find what it shows?** Searching for "No. 3" or "Victoria on Pixy", just
  as a row has them, finds nothing. "3" and "victoria pixy" work.

### What I tried
- **Mail, through a relay of my own on the same machine:** one that's down until after a restart, one that
  takes 75 s to accept a mail, full and unknown mailboxes among good ones, 400 emails at once, an address
  with accents, and a wood's name with line breaks. Every email that was still true, and whose mailbox
  took it, came once, and one gardener's refusals didn't hold up another's.
- **Accounts:** joining, a wrong code, and changing and resetting a password; inviting a member, and
  joining when invited; a grower acting on an admin; two admins demoting each other at once, 15 times; and
  a grower demoted with the bench list open.
- **Saved data:** folders from the builds of 7a9d59e and b616f31, with emails still unsent, kept their stock,
  pairs, orders, diaries and emails. A second server on one folder, and a damaged byte, were refused. With
  its log cut short, the server started without the later orders, and logged why, which is the store's way.
- **The page:** the stock's forms, with odd counts and another's edit; the three dialogs for canceling or
  ordering while things change under them; double clicks on People, Pairs, the basket and ordering; a
  held Enter key; odd addresses; printing long names; and the stock, pairs and shop with 300 varieties.
- **Not tried:** a relay with TLS or a login, and out/backup and the Dockerfile, since `stet deploy docker`
  needs a tool that this copy of Stet lacks.
