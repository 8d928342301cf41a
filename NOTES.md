# Notes

## Open questions about the spec
There are none.

## Rules that must always hold
### Trees
1. Every joint in a tree that's offered, or is waiting to be grafted, is a pair that a grower has
   approved.
2. Its root gives the height that the gardener asked for, and tolerates their soil.
3. A tree is never given a bridge when a direct graft could be made from the free wood. For a tree in
   a basket, that's the wood that the basket's other trees leave free.
4. A bridge is one piece of a variety other than the one that was ordered.
5. Nobody is told that a tree can't be made when it can, and no order stays on hold when it can.

### Wood
6. An order reserves all of its pieces, or none of them.
7. No piece is promised twice: the orders never reserve more of a wood than the nursery has.
8. Canceling an order frees its pieces, and changes no count. Grafting uses up exactly one of each.
   A waiting order only loses its wood to a change in the stock or the pairs.
9. A wood that an order names is never removed, and a root never turns into a variety. An ordered
   wood's name or fruit never changes without that order's diary saying so.

### People
10. A **gardener** is anyone who joins. They see what can be made, order trees in their own name, and
    read their own orders. They can cancel one until it's grafted.
11. A gardener never sees another's order, or what's written on it, and can't cancel it.
12. Only a **grower** sees the stock list, changes it, approves pairs, and marks work off. Growers see
    every order, and may order trees too.
13. An **admin** is a grower who also gives out roles.
14. An order is never removed, and who it's for and what they asked for never change.
15. A gardener sends at most 500 orders and messages in a day (UTC), and can't write in a diary that
    has 200 lines. Neither limit stops a cancel, or applies to a grower.
16. Canceling one gardener's orders together cancels all that were shown or none, and never costs
    anyone else a tree. Only a grower can do it.
17. Nothing that an order's gardener writes is shown as the nursery's.
18. No gardener is shown anyone else's email address.

### Baskets and lots
19. A basket reserves every piece of every tree that was shown, or nothing.
20. Nobody is told that a basket can't be made when it can, or is shown more bridges than it needs.
21. A basket holds at most 20 lines and 100 trees, even a grower's. Only its owner sees or changes it.
22. A lot's members never change. Only its gardener and the growers can see it, or cancel its trees.
23. Marking or canceling several trees changes all that were chosen or none, and never costs anyone
    else a tree.

### Saved roots
24. Saving a root adds exactly one to its count, once for each failed graft, and changes no other count.
25. Only a grower can save a root, and doing so never takes away wood that another order has reserved.

### Screens
26. What's ordered or added to a basket is for the soil and height that are picked.
27. A basket is ordered only in the quantities on its screen.
28. No name can change how an email address reads.
29. Every open order can be reached on the bench list without a reload.

## Other rules that a user would notice
- An order is for one tree. Heights come in four bands, and a root gives exactly one of them.
- Anyone may join. There are no prices, and no cap on a gardener's open orders.
- A pair counts one way up. "Williams on Comice" doesn't approve "Comice on Williams".
- Only trees that can be made today are weighed, so a bridge is offered when every direct root is
  taken.
- Among equally good trees, the app takes the root that has the most to spare, and then the bridge.
  An order's own saved root comes before that.
- Orders are numbered from 1, across all gardeners.
- Until the shop has the answer for the picked soil and height, it says that it's waiting, and shows
  no trees and no count. It carries on by itself when the answer comes.
- A gardener gets the tree that they were shown. If that can no longer be made, or no longer needs
  its bridge, nothing is reserved and they're shown what can be made now. The same goes if its variety
  has another name or fruit, or its root or bridge another name.
- A basket is saved with the account, and reserves nothing. A line is a variety, height, soil and
  quantity, and lines for the same tree merge in the first one's place. Filling a basket doesn't
  count toward the day's 500.
  - Its trees are planned together from the free wood, and nobody's reservation moves. They get what
    the shop would give them one at a time, unless that leaves one out or takes more bridges.
  - If there's no way, it names the first line that doesn't fit with those above it, and the most of
    that line that would, which may be 0.
  - If that can't be worked out in a set number of steps, which take under a second, it suggests
    splitting the basket, which can't be ordered as it is.
    That never happens to one that needs no bridge, or with the sample's woods.
  - A line whose variety is off offer, or gone from the stock list, says so, and the basket isn't
    planned until it's removed. One whose variety was renamed since the line was added shows both names.
  - A quantity is saved when its field is left, or at Enter. One that's refused, as 0 is, stays in its
    field with the reason. While any line shows one that hasn't been accepted, even if it's only on
    its way, the order button orders nothing, and names those lines.
  - Ordering takes one optional note, and empties the basket. It's refused as a single order is, and
    also if the lines have changed or fewer bridges would do.
  - Each tree becomes an ordinary order with the note in its diary, numbered in the order of the lines.
    Each counts toward the day's 500, and a basket that would pass that is refused whole.
- Two or more trees from one basket are a **lot**, which has the number of its first order. Each is
  still held, replanned, marked or canceled by itself.
  - Its screen has each tree, and how many are at each stage. "My trees" groups it, and an order's
    screen, the bench list and the list of all orders link to it.
  - There, its gardener or a grower can cancel all of its waiting and on-hold trees, with the same
    count, reason and check for changes as for one gardener's orders, below.
- If a bridge becomes needless after it was ordered, the bench list and the order's screen tell
  growers, and offer "Graft it directly". The gardener isn't told. A grower may still graft the
  bridge, since the wood may already be cut.
- A grower who drops a bridge gets the root that they were shown, or nothing changes.
- A variety that's kept for bridging only can't be ordered. Orders that it already has still stand.
- No two woods have the same name, whatever the capitals or spaces.
- A grower may change a wood's name or fruit. Each order that named it just before that save, at any
  stage, gets one diary line with the old and the new, even if its diary is full. An order that's on
  hold or canceled names only its variety. Other edits add no such line. Before saving, the grower
  is told how many orders name the wood, and that a different variety should be added as a new wood.
- A grower is never stopped from recording a loss. If a recount, a change to a root or a withdrawn pair
  spoils a waiting order, it gets other wood, or goes **on hold** with nothing reserved. A shortage
  falls on the newest orders. It's counted after the orders that have lost a joint or a suitable
  root have given up their wood, so nobody loses a tree to one of those.
- Orders that are on hold get wood as soon as there is some, oldest first, ahead of any new order.
  Only an order whose root has just been saved chooses before them.
- An order goes from wood reserved to grafted, ready and collected. A grower can take back each of
  those marks, and taking back "grafted" returns the pieces to the stock. The order then waits with
  the same tree, bridge and all, unless that has been spoiled meanwhile. No step can be skipped, and
  a canceled order stays canceled.
- On the bench list, a grower can tick several orders at one stage, or all of a lot's, and give them
  one mark. The result is that of marking them singly, oldest first.
  - If any has changed since it was ticked, none is marked. The grower is told which, and those lose
    their ticks.
  - "Undo" takes back all of those marks or none, and each order's screen takes back its own.
- A count is at most 1,000,000. "Grafted" can't be taken back, or a root saved, if that would pass it.
- The bench list shows and prints 100 orders to a page, unless the grower picks fewer. Whenever a
  stage has more than are showing, it says how many, and has page buttons. Its totals of wood are for
  all the pages.
- A graft that fails loses all its pieces, unless its root is saved. The order gets fresh wood, or goes
  on hold. No failure can be taken back.
- A grower who marks one graft as failed, on the bench list or the order's screen, can say that its
  root is alive, which **saves** it. Grafts that are marked together lose their roots.
  - The root goes back into the stock, and the variety's piece and any bridge are lost.
  - The order gets fresh wood at once, ahead of older orders on hold, and on that root however little
    of it there is to spare. It takes another only if no tree can be made on its own, or if its own
    would need a bridge and the other wouldn't (rule 3). Even then it chooses before those older orders.
  - If no tree can be made, it goes on hold with nothing reserved. A root that it doesn't take is
    free like any other.
  - The diary says that the graft failed and the root was saved. The gardener is emailed only if the
    order ends up on hold.
- A grower can cancel an order until it's collected. Wood that was already grafted doesn't come back.
- From any order's screen, a grower can cancel all of that gardener's waiting and on-hold orders,
  with one optional reason, even if the gardener is disabled. It isn't offered if there are none.
  - The grower first sees the name, the address and how many will go. If that set of orders has
    changed when they confirm, nothing is canceled, and they're shown the new count. An order that
    has only gone on hold, or got other wood, is still in the set.
  - Each order gets the diary line and the email of an ordinary cancel. The freed wood goes to other
    people's held orders, oldest first.
- Each order has a diary of what has happened, in which its gardener and the growers can write.
  Nothing in it can be edited or removed.
- Names needn't differ. Each diary line that shows an author is marked "From the gardener" or "From
  the nursery". That goes by who wrote it, and not by their name or role, so on a grower's own order
  their lines are the gardener's.
- Growers see an email address on a line of its own under the name: on People, the bench list, the
  list of all orders, an order's or a lot's screen, and the dialog for canceling orders together. The
  list of all orders isn't searched by address. A name may be in any script, and is kept as typed.
- A gardener is emailed when their tree is ready or goes on hold, and when the nursery cancels it or
  writes to them. The email waits two minutes, and isn't sent if it's no longer true. Taking back
  "collected" makes the tree ready again, so they may be told that twice.
- A gardener is also emailed when the variety that they ordered gets another name or fruit, unless
  the order is collected or canceled. As for a message, a grower isn't emailed about their own save.
- Trees of one lot that get the same news from one change share one email, which lists the orders
  for which it's still true. An order that gets that news again meanwhile is listed only in the later
  email. If just one order is left, the email is that of a single tree.
