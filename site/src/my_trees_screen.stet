// The orders that someone has placed.
import locale
import ../../src/orders { Summary }
import ./fruit_art { FruitIcon }
import ./layout { Shell }
import ./order_parts { garden_of, StageBadge }
import ./tree_drawing

view MyTreesScreen() at "/trees" in Shell {
  live mine = await Server.orders.mine()

  <title>"My trees"</title>
  <header>
    <hgroup><h1>"My trees"</h1><p>"Follow each one from the bench to your garden."</p></hgroup>
    <a class="button" href="/">"Order a tree"</a>
  </header>
  if @mine.is_empty() { <p class="empty">"You haven't ordered a tree yet."</p> }
  <ul class="list">
    for order in @mine { <TreeRow order={order}/> }
  </ul>
}

view TreeRow(order: Summary) {
  <li>
    <FruitIcon fruit={order.tree.fruit}/>
    <div>
      <a href="/trees/{order.number}"><strong>{tree_drawing.summary(order.tree)}</strong></a>
      <small>
        "Order {order.number} · {garden_of(order.tree)} · {locale.moment_date(order.placed)}"
      </small>
    </div>
    <StageBadge stage={order.stage}/>
  </li>
}
