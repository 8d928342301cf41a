// The trees that were ordered together, for their gardener or for a grower.
import ../../share/stages { Stage }
import ../../src/desk
import ../../src/lots
import ./cancel_all { CancelAllButton }
import ./layout { Shell }
import ./order_parts { NameAndAddress, TreeRow }

view LotScreen(number: Int) at "/lots/{number}" in Shell {
  live lot = await Server.lots.one(number)

  // A lot has the number of its first order.
  live at_desk = await Server.desk.for_order(number)
  live name = @lot.trees.first()?.gardener else ""

  <title>"Lot {number}"</title>
  <header>
    <hgroup>
      <h1>"Lot {number}"</h1>
      <p>
        "{@lot.trees.size} trees, ordered together"
        if @at_desk is some(found) {
          " · " <NameAndAddress name={@name} address={found.address}/>
        }
      </p>
    </hgroup>
    <div>
      <CancelAllButton name={@name} address={@at_desk?.address else ""} batch={@lot.batch}/>
    </div>
  </header>
  <dl class="stats" aria-label="Trees at each stage">
    for stage in Stage.all {
      count = @lot.trees.count(order => order.stage == stage)
      if count > 0 { <div><dt>{stage.label}</dt><dd>"{count}"</dd></div> }
    }
  </dl>
  <ul class="list">
    for order in @lot.trees { <TreeRow order={order}/> }
  </ul>
}
