// The orders that someone has placed.
import ../../src/orders { Summary }
import ./layout { Shell }
import ./order_parts { LotLink, TreeRow }

view MyTreesScreen() at "/trees" in Shell {
  live mine = await Server.orders.mine()
  live lots = by_lot(@mine)

  <title>"My trees"</title>
  <header>
    <hgroup><h1>"My trees"</h1><p>"Follow each one from the bench to your garden."</p></hgroup>
    <a class="button" href="/">"Order a tree"</a>
  </header>
  if @mine.is_empty() { <p class="empty">"You haven't ordered a tree yet."</p> }
  <ul class="list">
    for order in @mine {
      if order.lot is none {
        <TreeRow order={order}/>
      } else if @lots.get(order.number) is some(trees) {
        <LotRow number={order.number} trees={trees}/>
      }
    }
  </ul>
}

// Each lot's trees, oldest first.
fn by_lot(newest_first: [Summary]) -> Map<Int, List<Summary>> {
  var lots = Map<Int, List<Summary>>()
  for order in newest_first.reversed() {
    if order.lot is some(lot) { lots.get_or_insert(lot, []).push(order) }
  }

  lots
}

// A lot's trees are all listed with its first, whose number it has.
view LotRow(number: Int, trees: List<Summary>) {
  <li class="lot">
    <strong><LotLink lot={number}/></strong> <span class="muted">" · {trees.size} trees"</span>
    <ul class="list" aria-label="Trees of lot {number}">
      for order in trees { <TreeRow order={order}/> }
    </ul>
  </li>
}
