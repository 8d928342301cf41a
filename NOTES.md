# Notes

## Open questions about the spec
There are none.

## Rules that must always hold
### Trees
1. Every joint in a tree that's offered, or is waiting to be grafted, is a pair that a grower has
   approved. Its root gives the height that the gardener asked for, and tolerates their soil.
2. A bridge is one piece of a variety other than the one that was ordered.
3. A tree is never given a bridge when a direct graft could be made from the free wood. For a tree in
   a basket, that's what the other trees leave free, and no basket is shown more bridges than it needs.
4. Nobody is told that a tree or a basket can't be made when it can, and no order stays on hold when
   it can be made.

### Wood
5. An order reserves all of its pieces or none, and so does a basket, for every tree that was shown.
6. No piece is promised twice: the orders never reserve more of a wood than the nursery has.
7. Canceling an order frees its pieces, and changes no count. Grafting uses up exactly one of each.
   Saving a failed graft's root adds exactly one to that root's count, once, and changes no other.
8. A waiting order only loses its wood to a change in the stock or the pairs, and never to a cancel,
   a mark or a saved root of another order's.
9. Marking or canceling several orders together changes all that were chosen, or none.
10. A wood that an order names is never removed, and a root never turns into a variety. An ordered
    wood's name or fruit never changes without that order's diary saying so.
11. An order is never removed. Who it's for, what they asked for and its lot never change.

### People
12. A **gardener** sees what can be made, orders trees in their own name, follows those orders, and can
    cancel one until it's grafted. They never see or cancel another's order or lot, or see what's
    written on it, or anyone else's email address.
13. Only a **grower** sees or changes the stock list, approves pairs, marks work off, saves a root, or
    cancels all of one gardener's orders. Growers see every order and lot, and may order trees too.
    An **admin** is a grower who also gives out roles.
14. Only its owner sees or changes a basket. It holds at most 20 lines and 100 trees, even a grower's.
15. A gardener sends at most 500 orders and messages in a day (UTC), and can't write in a diary that
    has 200 lines. Neither limit stops a cancel, or applies to a grower.
16. Nothing that an order's gardener writes is shown as the nursery's, and no name can change how an
    email address reads.

### Screens
17. What's ordered or added to a basket is for the soil and height that are picked. Until the shop has
    the answer for those, it says that it's waiting, with no trees or count, and then goes on by itself.
18. A basket is ordered only in the quantities on its screen. A quantity is saved when its field is
    left, or at Enter, and one that's refused stays there with the reason. While any is refused or
    still on its way, the order button orders nothing, and names those lines.
19. Every open order can be reached on the bench list without a reload. It shows and prints 100 to a
    page unless the grower picks fewer, and a stage that has more says how many, and has page buttons.

## Other rules that a user would notice
### Ordering
- An order is for one tree, and orders are numbered from 1 across all gardeners. There are no prices,
  and no cap on a gardener's open orders.
- Heights come in four bands, and a root gives exactly one of them.
- Among equally good trees, the app takes the root that has the most to spare, and then the bridge.
- A gardener gets the trees that they were shown. If one can no longer be made, or fewer bridges would
  do, nothing is reserved and they're shown what can be made now. The same goes if its variety has
  another name or fruit, or its root or bridge another name.

### Baskets and lots
- A basket is saved with the account, and reserves nothing. A line is a variety, height, soil and
  quantity, and lines for the same tree merge in the first one's place.
- Its trees are planned together from the free wood, and nobody's reservation moves. They get what
  the shop would give them one at a time, unless that leaves one out or takes more bridges.
- If there's no way, it names the first line that doesn't fit with those above it, and the most of
  that line that would, which may be 0.
- If that can't be worked out in a set number of steps, which take under a second, it's **too tangled**
  to order, and suggests splitting it. That never happens without bridges, or with the sample's woods.
- A line whose variety is off offer, or gone from the stock list, says so, and the basket isn't
  planned until it's removed. One whose variety was renamed since it was added shows both names.
- Ordering empties the basket, and is refused if its lines have changed. Each tree becomes an order,
  numbered in the order of the lines, with the basket's one optional note in its diary.
- Each tree counts toward the day's 500 when it's ordered, and a basket that would pass that is
  refused whole.
- A lot has the number of its first order. Its screen has each tree, and how many are at each stage.
  "My trees" groups it, and an order's screen, the bench list and the list of all orders link to it.

### Stock and pairs
- A pair counts one way up. "Williams on Comice" doesn't approve "Comice on Williams".
- A variety that's kept for bridging only can't be ordered. Orders that it already has still stand.
- No two woods have the same name, whatever the capitals or spaces.
- A count is at most 1,000,000. "Grafted" can't be taken back, or a root saved, if that would pass it.
- When a wood's name or fruit changes, each order that named it just before, at any stage, gets one
  diary line with the old and the new, even if its diary is full. An order that's on hold or canceled
  names only its variety. Before saving, the grower is told how many orders name the wood, and that a
  different variety should be added as a new wood.
- A grower is never stopped from recording a loss. If a recount, a change to a root or a withdrawn pair
  spoils a waiting order, it gets other wood, or goes on hold with nothing reserved. A shortage falls
  on the newest orders, once those that have lost a joint or a suitable root have given up their wood.
- Orders on hold get wood as soon as there is some, oldest first, ahead of any new order.

### The bench
- An order goes from wood reserved to grafted, ready and collected. No step can be skipped, and a
  canceled order stays canceled.
- A grower can take back each of those marks. Taking back "grafted" returns the pieces to the stock,
  and the order waits with the same tree, bridge and all, unless that has been spoiled meanwhile.
- A grower can tick several orders at one stage, or all of a lot's, and give them one mark, which is
  the same as marking them singly, oldest first. If any has changed since it was ticked, none is
  marked. The grower is told which, and those lose their ticks.
- "Undo" is offered for the last mark by an order's own button, and for the last of ticked orders,
  whose marks it takes back together or not at all.
- The bench list's totals of wood are for all of its pages.
- If a bridge becomes needless, the bench list and the order's screen tell growers, but not the
  gardener. "Graft it directly" gives the root that was shown, or changes nothing. A grower may still
  graft the bridge, since the wood may already be cut.
- A graft that fails loses its pieces, and its order gets fresh wood or goes on hold. No failure can be
  taken back.
- A grower who fails one graft by its own button can say that its root is alive, which **saves** it, and
  the diary says so. The order then chooses ahead of older ones on hold, and takes that root however
  little of it there is to spare. It takes another only if no tree can be made on its own, or if only
  its own would need a bridge. If no tree can be made, it goes on hold, and the root is free.

### Canceling
- A grower can cancel an order until it's collected. Wood that was already grafted doesn't come back.
- A grower can cancel all of a gardener's waiting and on-hold orders from any of their orders' screens,
  even if the gardener is disabled. A lot's gardener, or a grower, can do so for a lot from its screen.
  - It isn't offered if there are none. They first see the name and how many will go, and can give
    one reason. Each order gets the diary line and any email of an ordinary cancel.
  - If that set of orders has changed when they confirm, nothing is canceled, and they're shown the
    new count. An order that has only gone on hold, or got other wood, is still in the set.

### Diaries and addresses
- An order's gardener and the growers can write in its diary. Nothing in it can be edited or removed.
- Names needn't differ, so each diary line that shows an author is marked "From the gardener" or "From
  the nursery". That goes by who wrote it, and not by their name or role, so on a grower's own order
  their lines are the gardener's.
- Growers see an email address on a line of its own under the name: on People, the bench list, the
  list of all orders, an order's or a lot's screen, and the dialog for canceling orders together.

### Emails
- A gardener is emailed when their tree is ready or goes on hold, and when the nursery cancels it or
  writes to them. A failed graft brings an email only if the order ends up on hold.
- They're also emailed when the variety that they ordered gets another name or fruit, unless the order
  is collected or canceled. A grower isn't emailed about their own message, cancel or renaming.
- An email waits two minutes, and isn't sent if it's no longer true. Taking back "collected" makes the
  tree ready again, so they may be told that twice.
- Trees of one lot that get the same news from one change share one email, which lists the orders
  for which it's still true. An order that gets that news again meanwhile is listed only in the later
  email. If just one order is left, the email is that of a single tree.
