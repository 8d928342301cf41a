# The Grafting Bench

This is a web app for a nursery that grafts fruit trees to order. A tree is a fruit variety grafted onto a root, which sets its height and the soils that it tolerates. When the two won't join, a short piece of a third variety goes between them as a *bridge*.

**Gardeners** pick a soil, a height and a variety. The app finds a root, and a bridge if one is needed, and reserves every piece when they order. They follow the tree in its diary until it's ready. For an orchard they fill a basket, whose trees are planned together, and two or more of those become a *lot*.

**Growers** list their wood, tick the pairs that join, and work from a bench list that they can print and mark off. If wood is lost or a graft fails, the order gets other wood, or waits *on hold* for some.

[NOTES.md](NOTES.md) has the rules in full.

## Order a tree and graft it
You need Stet, and Node 22.15 or later. Start the server from this folder:

    ADMIN_EMAIL=you@example.com ADMIN_PASSWORD=a-long-password stet run --watch

1. Open http://127.0.0.1:8081, and sign in with that address and password. You're the nursery's first grower.
2. Go to **Stock**, and press **Load a sample nursery**.
3. Go to **Shop**, and pick **Clay**. Leave the height at **Bush**.
4. Press **Choose** on the Williams pear. It won't join Quince A, the only pear root for that garden, so the drawing has a piece of Beurré Hardy in between.
5. Press **Order this tree**. Order 1 opens, and its diary says "Ordered, and the wood reserved".
6. Go to **Bench**. It tells you to lift 1 × Quince A, and to cut 1 × Beurré Hardy and 1 × Williams.
7. Press **Mark grafted**. The order moves to **Healing**, and under **Stock** there are now 9 Quince A, 14 Beurré Hardy and 5 Williams, one fewer of each.

To order as a gardener, open the same address in a private window, and press **Create an account**. Anyone can join with a code that's mailed to them, and `stet run` prints that mail. An admin, as you are, makes growers on the People screen, and admins can demote or disable each other. Everything is saved in data/, so delete that folder to start again.

## What's proved, and what's only tested
The proofs are about what the server saves and sends. Nothing is proved of what the page then shows.

### Proved
A † marks what needs the saved rows to be *valid*, which means that each waiting order is sound and has its pieces, every wood that's named is listed, and no order is on hold while a tree could be made for it. It's proved that a new nursery is valid, and that every change keeps it so.

These hold for every change, including any that's added later, and are also checked on every save (src/rules.stet):
- Every waiting tree has approved joints, a root that suits its garden and all of its pieces. No piece is promised twice.
- No order is given a bridge if its variety could go straight onto the root that it took, or onto one that's left free.
- Grafting uses up one of each piece, and canceling changes no count.† No waiting order loses its tree while the stock and the pairs stay the same.†
- An order moves one step at a time, and its gardener, request and lot never change. Its diary only grows, and records any new name or fruit of its woods.
- Only a grower changes the stock or the pairs, and only its owner changes a basket. A gardener keeps to the limits on orders and messages. They can change an order only by canceling their own before it's grafted, or by freeing wood that one on hold then gets.†

These are proved of particular calls:
- **The shop** offers a tree whenever one can be made, and a bridge only when no direct graft can be. An order gets the tree that was shown. It's accepted exactly when that tree would still do, its variety is on offer, none of its woods has been renamed, and the day's limit on orders allows it.
- **A basket's** yes has the fewest bridges, and its no means that there's no way. Ordering it reserves every tree that was shown, and changes no other order. The search itself isn't proved. Its answer is checked on every call, and the basket is called "too tangled" if that check fails.
- **The bench list** has just the open orders, and flags a bridge exactly when it's become needless.†
- **Marking, canceling, dropping a bridge and saving a root** are refused if the order, or the set of orders, has changed since it was shown. One that fits is otherwise accepted, except as "Only tested" says below, and costs nobody else their tree.† Done to several orders, a mark or a cancel reaches all of them. A saved root adds one to its count, and its order has first claim on it.†
- **A gardener's list** has exactly their own orders. Opening, canceling or writing on another's order, or opening or canceling their lot, is refused just as if it didn't exist. A diary line that shows its author is sent as the gardener's exactly when they wrote it.

`stet prove --list-claims` prints every claim in full.

### Where the proofs stop
- They take the store's word for its tables and indexes, for who is signed in, and that a refused call saves nothing. They say nothing of a call that panics, or of time and memory, apart from how often the stock is copied to share out wood.
- The server doesn't fully check that the rows are valid when it starts. Rows that an older release saved, or that were edited by hand, might not be.
- The rules for every change see only its start and its end, so they can't tell a failed graft from a mark that's taken back. Only the claims on the marks themselves can.
- That a shortage falls on the newest orders, and that the oldest on hold get wood first, is proved of the function that shares out wood. The second is also proved of canceling orders together. For every other call, both are only tested. So is which held order has the first pick of roots, when several get wood at once.
- Privacy is proved only of the six calls in the last point above, and leaves out another's diary changing while a gardener looks at their own order. A gardener can tell from their order's number how many there are, from the shop that wood has been taken, and from a basket how many of a tree could be made, up to 100.

### Only tested
Whatever isn't listed as proved should be taken as only tested. That includes:
- Everything on the page, signing in, roles, the emails, and what most diary lines say.
- That no other call shows a gardener what's another's, such as a basket or an email address, and that only a grower can cancel all of a gardener's orders.
- That an order gets the most plentiful root that would do, and the shop's reason for a no.
- Filling a basket, its limits, and that it isn't called too tangled when it needs no bridge or has the sample's woods.
- That fair changes are accepted: to the stock, withdrawing a pair, a message, "Not grafted yet", and ordering a basket that has bridges.
- That marking several orders is the same as marking them singly, and that the limits on a gardener are 500 a day and 200 lines.

The tests include gardeners racing for the last root, stale screens, lost replies and crashes. src/state.tests breaks each rule on purpose. In src/season.tests, three gardeners and a grower act at random, and the server has to agree with the test's own books after each action.

## Known limits
- A grower who loads another address while "Undo" is showing is warned that their last change may not have been saved, though it was.
- The bench list puts a "no longer needs its bridge" notice above the table for every such order on any page, so hundreds of them bury the list and thousands make it slow.
- On a phone, a variety whose name is near the limit of 60 characters covers all of its fruit's ticks on the Pairs screen.

The app suits a nursery of a few hundred varieties. These times were taken by hand. With 300 varieties and 12 roots, the shop answers in 10 to 60 ms, and a full basket is planned in 50 ms. Marking, canceling or replanning 15,000 orders in one change takes from 0.3 to 1.3 s. With 1,000 varieties the shop takes up to 0.6 s, and each open screen asks again after every save. A basket that's too tangled can take 0.4 s and 500 MB to give up on. One change saves at most 64 MiB, so canceling 15,000 orders with a long reason may be refused.

## Working on it
To check a change, run `stet prove --thorough` and then `stet test --thorough --scripts`. Some tests need Chromium, and `--skip-without-chromium` leaves those out. After changing a saved type, run `stet accept`. [AGENTS.md](AGENTS.md) says what a change has to keep to.

- src/ is the server. Start with planner.stet, which finds a tree, reserving.stet, which shares out the wood, and rules.stet. The grower's work is in bench.stet and bench/.
- orchard.stet plans a basket. combining.stet turns its trees into a puzzle for packing.stet, which checks what simplex.stet proposes.
- graftable.stet, fairness.stet, bookkeeping.stet, duties.stet, valid.stet and privacy.stet are only for the proofs.
- site/src/ is the page, with a file for each screen, and share/ has what both sides use.

The page uses Stet's look, data tables, dialogs, tabs, menus, toasts and icons. It doesn't use the combobox or MultiSelect, since a root has only five soils to tick, and gardeners choose a variety from cards that show which can be made. The bench list keeps its own ticks, since the data table's selection silently drops a row that leaves the list, and the grower has to be told of that order.

## Putting it online
Stet's pages are experimental, and `stet doc KNOWN.pages` lists their known bugs.

For a hosting service, run `stet release --verify --target x86_64-linux-gnu` and then `stet deploy docker`, which adds a Dockerfile and out/backup. Ship everything in out/, and give it these settings. `stet doc DEPLOY BACKUPS` has the rest.
- HOST=0.0.0.0 serves other machines, and PORT is 8080 by default. HOSTS lists the names that people call it by, separated by commas, such as notes.example.com or a router's nas.lan or nas.fritz.box. The server refuses any other, apart from an address or a local name such as localhost.
- STET_BEHIND_PROXY=https says that a proxy in front of it handles TLS. With no proxy, as on a local network, set it to `none`. Passwords and cookies then travel unencrypted.
- DATA is the folder that it saves in, which has to be on a disk that lasts. After the first start, set DATA_THERE=1, so that it won't start empty if that disk is missing. Back it up with `out/backup --from FOLDER --to NEW_FOLDER`, and never with cp.
- ADMIN_EMAIL and ADMIN_PASSWORD add an admin. Use an address that's yours, since its mail can reset the password. If no admin can sign in, a new address adds another.
- SMTP is the mail relay's HOST:PORT, and SMTP_LOGIN is user:password@HOST if it needs a login. MAIL_FROM is the sender's address, and SITE_URL is where a mail's links lead.
