# Notes

## Open questions about the spec
- **Should an order be refused if its wood was renamed just before it was placed?** It isn't. An open
  shop shows the new name within moments, but a gardener who presses "Order" just then gets the
  renamed tree. The order came after the change, so its diary has no line for it.

## Rules that must always hold
### Trees
1. Every joint in a tree that's offered, or is waiting to be grafted, is a pair that a grower has
   approved.
2. Its root gives the height that the gardener asked for, and tolerates their soil.
3. A tree is never given a bridge when a direct graft could be made from the free wood.
4. A bridge is one piece of a variety other than the one that was ordered.
5. Nobody is told that a tree can't be made when it can, and no order stays on hold when it can.

### Wood
6. An order reserves all of its pieces, or none of them.
7. No piece is promised twice: the orders never reserve more of a wood than the nursery has.
8. Canceling an order frees its pieces, and changes no count. Grafting uses up exactly one of each.
   A waiting order only loses its wood to a change in the stock or the pairs.
9. A wood that an order names is never removed, and a root never turns into a variety. An ordered
   wood's name or fruit never changes without that order's diary saying so.

### People
10. A **gardener** is anyone who joins. They see what can be made, order trees in their own name, and
    read their own orders. They can cancel one until it's grafted.
11. A gardener never sees another's order, or what's written on it, and can't cancel it.
12. Only a **grower** sees the stock list, changes it, approves pairs, and marks work off. Growers see
    every order, and may order trees too.
13. An **admin** is a grower who also gives out roles.
14. An order is never removed, and who it's for and what they asked for never change.
15. A gardener sends at most 500 orders and messages in a day (UTC), and can't write in a diary that
    has 200 lines. Neither limit stops a cancel, or applies to a grower.
16. Canceling one gardener's orders together cancels all that were shown or none, and never costs
    anyone else a tree. Only a grower can do it.
17. Nothing that an order's gardener writes is shown as the nursery's.
18. No gardener is shown anyone else's email address.

## Other rules that a user would notice
- An order is for one tree. Heights come in four bands, and a root gives exactly one of them.
- Anyone may join. There are no prices, and no cap on a gardener's open orders.
- A pair counts one way up. "Williams on Comice" doesn't approve "Comice on Williams".
- Only trees that can be made today are weighed, so a bridge is offered when every direct root is
  taken.
- Among equally good trees, the app takes the root that has the most to spare, and then the bridge.
- Orders are numbered from 1, across all gardeners.
- A gardener gets the tree that they were shown. If that can no longer be made, or no longer needs
  its bridge, nothing is reserved and they're shown what can be made now.
- If a bridge becomes needless after it was ordered, the bench list and the order's screen tell
  growers, and offer "Graft it directly". The gardener isn't told. A grower may still graft the
  bridge, since the wood may already be cut.
- A grower who drops a bridge gets the root that they were shown, or nothing changes.
- A variety that's kept for bridging only can't be ordered. Orders that it already has still stand.
- No two woods have the same name, whatever the capitals or spaces.
- A grower may change a wood's name or fruit. Each order that named it just before that save, at any
  stage, gets one diary line with the old and the new, even if its diary is full. An order that's on
  hold or canceled names only its variety. Other edits add no such line. Before saving, the grower
  is told how many orders name the wood, and that a different variety should be added as a new wood.
- A grower is never stopped from recording a loss. If a recount, a change to a root or a withdrawn pair
  spoils a waiting order, it gets other wood, or goes **on hold** with nothing reserved. A shortage
  falls on the newest orders. It's counted after the orders that have lost a joint or a suitable
  root have given up their wood, so nobody loses a tree to one of those.
- Orders that are on hold get wood as soon as there is some, oldest first, ahead of any new order.
- An order goes from wood reserved to grafted, ready and collected. A grower can take back each of
  those marks, and taking back "grafted" returns the pieces to the stock. The order then waits with
  the same tree, bridge and all, unless that has been spoiled meanwhile. No step can be skipped, and
  a canceled order stays canceled.
- A count is at most 1,000,000, and "grafted" can't be taken back if that would pass it.
- The bench list shows and prints 100 orders to a page. Its totals of wood are for all the pages.
- A graft that fails loses all its pieces. The order gets fresh wood, or goes on hold.
- A grower can cancel an order until it's collected. Wood that was already grafted doesn't come back.
- From any order's screen, a grower can cancel all of that gardener's waiting and on-hold orders,
  with one optional reason, even if the gardener is disabled. It isn't offered if there are none.
  - The grower first sees the name, the address and how many will go. If that set of orders has
    changed when they confirm, nothing is canceled, and they're shown the new count. An order that
    has only gone on hold, or got other wood, is still in the set.
  - Each order gets the diary line and the email of an ordinary cancel. The freed wood goes to other
    people's held orders, oldest first.
- Each order has a diary of what has happened, in which its gardener and the growers can write.
  Nothing in it can be edited or removed.
- Names needn't differ. Each diary line that shows an author is marked "From the gardener" or "From
  the nursery". That goes by who wrote it, and not by their name or role, so on a grower's own order
  their lines are the gardener's.
- Growers see the gardener's email address beside the name on an order's screen, the bench list and
  the list of all orders. That list isn't searched by address.
- A gardener is emailed when their tree is ready or goes on hold, and when the nursery cancels it or
  writes to them. The email waits two minutes, and isn't sent if it's no longer true. Taking back
  "collected" makes the tree ready again, so they may be told that twice.
- A gardener is also emailed when the variety that they ordered gets another name or fruit, unless
  the order is collected or canceled. As for a message, a grower isn't emailed about their own save.
