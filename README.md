# The Grafting Bench

A web app for a nursery that grafts fruit trees to order.

- **Gardeners** pick a soil, a height and a variety. They see a drawing of the tree that can be made, with its root and any bridge, and order it. Then they follow it until it's ready, and can write to the nursery about it. For an orchard, they fill a basket, whose trees are planned together, ordered with one press, and followed as a *lot*.
- **Growers** list their wood, tick the pairs that join, and work from a bench list that they can print and mark off, a tree at a time or several at once. If wood is lost or a graft fails, the order gets other wood, or waits on hold for some. If a failed graft's root is alive, they can save it, and its order has first claim on it. After a prank, they can cancel all of one gardener's waiting and on-hold orders together.

[NOTES.md](NOTES.md) has the rules, and any question that's still open.

## Starting it
It needs Stet, and Node 22.15 or later.

    ADMIN_EMAIL=you@example.com ADMIN_PASSWORD=a-long-password stet run --watch

Open http://127.0.0.1:8081 and sign in with those. Under Stock, add your wood or load the sample nursery. Anyone can join as a gardener, with a code that's mailed to them, and `stet run` prints that mail. Admins make growers on the People screen, and can demote or disable each other.

To check a change, run `stet prove --thorough` and then `stet test --thorough --scripts`. The tests of the layout and of how addresses are drawn need Chromium, and `--skip-without-chromium` leaves them out. After changing a saved type, run `stet accept`.

## What's proved, and what's only tested
The proofs are about what the server saves and sends. Nothing is proved of what the page then shows, even where a rule below names a screen. [REVIEWS.md](REVIEWS.md) has the bugs that were found there, and says which are still open.

### Proved of every change
These are in src/rules.stet, so they cover any mutation that's added later. Each is also checked on every save.
- The waiting orders never reserve more of a wood than there is, and each has all of its pieces.
- Every joint of a waiting order is approved, and its root suits its garden.
- A bridge is a variety other than the one on top. No order is given one if the variety could go straight onto the root that it took, or onto one that's still free after the change. An order that has a bridge may keep it, even after a graft is taken back.
- An order moves only by the steps in NOTES.md. It's grafted with the wood that it had reserved.
- Only a grower changes the stock or the pairs. A wood that an order names isn't removed, and a root never turns into a variety.
- An order is placed in its own gardener's name. It's never removed, and who it's for and what they asked for never change.
- An order never joins or leaves a lot once that has been placed. Only its owner changes a basket.
- When a wood's name or fruit changes, each order that named it gets a diary line with the old and the new.
- A diary belongs to its order's gardener, and only grows. A gardener's message never takes it past 200 lines.
- A gardener's orders and messages are counted, and their count for the day never passes 500.

### Proved of every change to valid rows
Rows are *valid* (src/valid.stet) when each waiting order is sound and has its pieces, every order and pair names listed woods, and **no order is on hold while a tree could be made for it**. It's proved that a new nursery is valid, and that every change keeps it so. From there:
- The only change that a gardener can make to their own order is to cancel it, before it's grafted. All that they can do to another's is to free wood that it then gets.
- Grafting a tree takes exactly one of each of its woods from the counts. If the graft fails or its mark is taken back, the stock gets back all of those pieces, just the root, or nothing. A new order, a cancel and the other marks leave the counts alone.
- While the stock and the pairs stay the same, no waiting order goes on hold, or gets other wood except to drop its bridge.

These three rules are also checked on every save.

### Proved of particular calls
A † marks what also needs valid rows.
- **The planner** finds a tree whenever one can be made, and uses a bridge only if no direct graft can be. It takes the root that has the most to spare, and then the bridge, except that a saved root comes first for its own order. It works from the true counts.† That the shop and the orders then get its first choice, and not another tree that would do, is only tested.
- **The shop** answers for exactly the varieties that are on offer. Each tree that it offers has approved joints, free pieces, a root that suits the garden and no needless bridge, and is shown under the names of its woods. It says no only when there's no such tree, and then lists exactly the heights at which there is one.
- **Ordering** succeeds exactly when the variety is on offer, the tree that was shown still meets the shop's rule under the same names and fruit, and the user is a grower or has some of the day's allowance left. The order gets that tree.
- **A basket's answer** is true, unless it's "too tangled", which says nothing. A yes shows each tree under the right names, with approved joints and a root that suits its garden. There's free wood for them all, and no way to make them has fewer bridges. A no means that there's no way. It names the first line that doesn't fit with those above it, and the most of that line that would. The search itself isn't proved: its answer goes through a proved check on every call, and counts as too tangled if that fails.
- **Ordering a basket** succeeds only if the trees that were shown can still all be made, with no more bridges than they need, their varieties are on offer, and a gardener's allowance covers them all. If none has a bridge, it then always succeeds. With bridges that's only tested, and it may still be refused as too tangled. Each tree becomes a waiting order with the wood that was shown, numbered in turn, and two or more are a lot. No other order changes, the basket is emptied, and each tree is counted toward the day's 500.
- **A lot's screen** opens for exactly its gardener and the growers, and has just that gardener's orders of that lot.
- **Canceling** succeeds exactly when the user may cancel, from a screen that's up to date. Nobody else loses their tree.†
- **Canceling a gardener's orders together** succeeds exactly when the grower was shown all of that gardener's waiting and on-hold orders and no others, and there are some. It cancels them all, and changes no count. Nobody else loses their tree†, and no order is left on hold for wood that a newer one has just been given.
- **Canceling a lot's trees** is the same for the waiting and on-hold orders of that lot, and its gardener may do it too.
- **A mark** is taken only when it fits the order and the screen is up to date. It's then always taken†, except that "Not grafted yet" is refused if a count would pass 1,000,000, and is only tested to work otherwise. "Not grafted yet" returns exactly the tree's pieces, and a graft that fails with its root lost returns none.† Nobody else loses their tree.†
- **Marking several orders** succeeds only if the mark fits each and none has changed. It then always succeeds†, with the same exception. All of them take the step, and the counts move by the sum of their pieces.† Nobody else loses their tree.†
- **Saving a root** succeeds exactly when the order is grafted, the screen is up to date, and the root's count is under 1,000,000. That count goes up by one, nothing else in the stock changes, and the order is no longer grafted, so it happens once for each graft. It changes the stock, so only a grower can do it. Nobody else loses their tree.† If any tree can be made from the free wood and that root, the order gets one, whoever else is on hold.† That tree is on the saved root, unless none can be made on it, or it would need a bridge and another free root wouldn't.†
- **The bench list** that the server sends has all the open orders and no others, each with its saved stage, tree, and gardener's name and address. It flags a bridge exactly when a direct graft has become possible, and names a root that would do.†
- **An order's screen** gives a grower the gardener's address and exactly the orders that could be canceled together, and flags a bridge just as the bench list does.† A gardener gets none of those.
- **A diary line** that has an author is sent as the gardener's exactly when the order's gardener wrote it. Only the lines that say that wood was reserved or lost can have none.
- **Dropping a bridge** succeeds exactly when the screen is up to date and the root that was shown would still do. The order gets that root, and nobody else loses their tree.†
- **Approving a pair** succeeds exactly when it has a variety on top and another listed wood below. Approving or withdrawing one changes no other pair.
- **Settling,** which shares out the wood after a loss or a gain (src/fairness.stet), leaves an order alone if its joints and root will still do, and there's enough of each wood for it and the older such orders. So a shortage falls on the newest. An order stays on hold only if no tree can be made for it, even from the wood that newer orders have just been given.
- **Privacy** (src/privacy.stet): a gardener's list has exactly their own orders. Trying to open, cancel or write on another's order, or to open or cancel their lot, is refused just as if it didn't exist. Adding, changing or removing another's order makes no difference to the screen of their own. Only one function can open a diary, and it does so for its owner and for growers, and nobody else.

### Where the proofs stop
- They take the store's word for its tables and indexes, that a call that's refused saves nothing, and for who is signed in. They say nothing of a call that panics.
- The server doesn't fully check that the rows are valid when it starts. Rows that an older release saved, or that were edited by hand, might not be, and the rules that need valid rows then say nothing.
- The rule on steps sees only the start and end of a change, so it can't tell a failed graft from a mark that's taken back. Only the claims on `bench.mark`, `bench.mark_all` and `bench.save_root` can.
- That a shortage falls on the newest orders is proved only of settling. That the oldest on hold get wood first is proved only of settling, and of canceling orders together. For a change to the stock or the pairs, a single cancel, a mark, a dropped bridge or a saved root, both are only tested. It's still proved there that no order stays on hold that could be made.
- When several held orders get wood at once, it's only tested that the oldest has the first pick. The proofs would let it have a bridge while a newer one took the last root that needs none.
- They say nothing of time or memory, except that settling copies the stock only once. Saving a root copies it twice.
- The privacy proof covers only the six calls under "Privacy". It leaves out another's diary changing while a gardener looks at their own order. A gardener can also tell how many orders there are from their own order's number, from the shop that wood has been taken, and from a basket how many of a tree could be made, up to 100.

### Only tested
- Everything on the page, including the rules for screens in NOTES.md, and signing in, roles and the emails.
- The reason that the shop gives for a no, and its warning of a last piece. That the bench list has no order twice and names the most plentiful direct root, its notes, the counts on the stock list, the count of orders that name a wood, and the list of all orders.
- That a basket is answered at all, and isn't called too tangled: when it needs no bridge, with the sample's woods at any counts, and in small nurseries, where it's compared with trying every way. That a basket of one gets the shop's tree.
- Adding, changing and removing a basket's lines, its limits, its notes of what was renamed, and that nobody else can see it. That each of its orders gets the note.
- That marking several orders comes to the same as marking them singly, oldest first, and which orders a refusal names.
- That a saved root gets its line in the diary.
- That a fair change to the stock is accepted and saved as it was given, and that a pair can be withdrawn.
- That the limits are 200 and 500 and that a new day starts the count again, since the rules share those with the code. That a message within them is accepted.
- That a renamed wood adds just one line to a diary, and that other edits add none. That each order that's canceled with others gets its line, and that only a grower can do that.
- What the other diary lines say, that each query opens a diary as the real caller, and that no other route shows a gardener what's another's, such as an email address.

The tests include gardeners racing for the last root, stale screens, lost replies and crashes. src/state.tests breaks each rule on purpose. In src/season.tests, three gardeners and a grower act at random, and after each action the offers, baskets, lots, orders, counts and bench list have to agree with the test's own books, as do the diaries' renamings at the end. In src/names.tests, people with misleading names write to each other while their roles change, and each address is read as Chromium draws it. On the list of all orders, only its place under the name is checked, and not its direction. src/links.tests follows the links on each signed-in screen. The shop and the basket are used at random on a failing connection, and the bench list is paged while its length changes.

## How large a nursery it suits
These were timed by hand, with 12 roots that nearly every variety joins. With 300 varieties, the shop answers in 10 to 60 ms, and a recount that moves 15,000 orders takes 1.3 s. The shop's time grows with the square of the varieties, and is up to 0.6 s with 1,000 of them. Each open screen asks again after every save, so a nursery of that size would need the planner to index its roots and bridges.

Among 300 varieties and 12 roots, a full basket in which every tree needs a scarce bridge is planned in 50 ms, and ordered in as long again. The search stops after a set number of steps. It took 100 roots of one height to reach that, after 0.4 s and up to 500 MB. An open basket is planned again after every save, and ordering one that has bridges plans it while other saves wait. Marking 15,000 orders together takes 0.3 s. With 30,000 orders waiting, failing one graft takes 0.1 s, whether or not its root is saved.

Renaming a wood that 15,000 orders name takes about a second, and so does canceling that many together. The store saves at most 64 MiB in one change, and a reason is copied to each order. So 50,000 orders can be canceled with a short reason, but a long one may be refused for 15,000, and then nothing is canceled.

## The code
- src/ is the server. Start with planner.stet, rules.stet and reserving.stet. graftable.stet, fairness.stet, bookkeeping.stet, duties.stet, valid.stet and privacy.stet are only for the proofs.
- A basket is planned by orchard.stet. combining.stet turns its trees into a puzzle for packing.stet, which checks what simplex.stet proposes.
- site/src/ is the page, with a file for each screen, and share/ has what both sides use.
- The page uses Stet's look, data tables, dialogs, tabs, menus, toasts and icons. It doesn't use the combobox or MultiSelect, since a root has only five soils to tick, and gardeners choose a variety from cards that show which can be made. The bench list keeps its own ticks, since the data table's selection silently drops a row that leaves the list, and the grower has to be told of that order.

## Putting it online
Stet's pages are experimental, and `stet doc KNOWN.pages` lists their known bugs.

For a hosting service, run `stet release --verify --target x86_64-linux-gnu` and then `stet deploy docker`, which adds a Dockerfile and out/backup. Ship everything in out/, and give it these settings. `stet doc DEPLOY BACKUPS` has the rest.
- HOST=0.0.0.0 serves other machines, and PORT is 8080 by default. HOSTS lists the names that people call it by, separated by commas, such as notes.example.com or a router's nas.lan or nas.fritz.box. The server refuses any other, apart from an address or a local name such as localhost.
- STET_BEHIND_PROXY=https says that a proxy in front of it handles TLS. With no proxy, as on a local network, set it to `none`. Passwords and cookies then travel unencrypted.
- DATA is the folder that it saves in, which has to be on a disk that lasts. After the first start, set DATA_THERE=1, so that it won't start empty if that disk is missing. Back it up with `out/backup --from FOLDER --to NEW_FOLDER`, and never with cp.
- ADMIN_EMAIL and ADMIN_PASSWORD add an admin. Use an address that's yours, since its mail can reset the password. If no admin can sign in, a new address adds another.
- SMTP is the mail relay's HOST:PORT, and SMTP_LOGIN is user:password@HOST if it needs a login. MAIL_FROM is the sender's address, and SITE_URL is where a mail's links lead.
