// One order, for its gardener or for a grower.
import calls
import icons { Icon }
import widgets/dialog
import ../../share/stages { Stage }
import ../../src/desk
import ../../src/orders { Summary }
import ./cancel_all { CancelAllButton }
import ./diary_view { Diary }
import ./layout { Shell }
import ./marking { DirectGraftNotice, Failure, FailureDialog, StepButtons }
import ./order_parts { Explanation, garden_of, LotLink, NameAndAddress }
import ./tree_drawing { TreeDrawing }

view OrderScreen(number: Int) at "/trees/{number}" in Shell {
  live details = await Server.orders.one(number)
  live at_desk = await Server.desk.for_order(number)
  live order = @details.summary
  var failure: Failure? = none

  <title>"Order {number}"</title>
  <header>
    <hgroup>
      <h1>"{@order.tree.variety}"</h1>
      <p>
        "Order {number} · {garden_of(@order.tree)}"
        if @order.lot is some(lot) { " · " <LotLink lot={lot}/> }
        if @at_desk is some(found) {
          " · " <NameAndAddress name={@order.gardener} address={found.address}/>
        }
      </p>
    </hgroup>
    if @at_desk is not none {
      <StepButtons order={@order} is_alone={true} on.failure={@failure = value}/>
    }
  </header>
  if @failure is some(failure) {
    <FailureDialog failure={failure} on.close={@failure = none}/>
  }
  if @at_desk?.direct_root is some(root) { <DirectGraftNotice order={@order} root={root}/> }
  if @order.stage is not :on_hold | :canceled { <Progress stage={@order.stage}/> }
  <div class="beside">
    <TreeDrawing tree={@order.tree}/>
    <div class="stack">
      <p class="alert {news_tone(@order.stage)}" role="status">{news(@order.stage)}</p>
      <Explanation tree={@order.tree}/>
      <div class="row cancels">
        if @details.may_cancel { <CancelButton order={@order}/> }
        if @at_desk is some(found) {
          <CancelAllButton name={@order.gardener} address={found.address} batch={found.batch}/>
        }
      </div>
      <Diary number={number} lines={@details.diary}/>
    </div>
  </div>
}

table news(stage: Stage) -> Str {
  :on_hold   => "Some wood for this tree has been lost. It's in line for the next that will do."
  :waiting   => "Every piece is set aside, and the tree is on the grower's bench list."
  :grafted   => "The graft is made. Now it needs time to heal and grow."
  :ready     => "The graft has taken. The tree can be collected from the nursery."
  :collected => "Plant it with every joint above the soil, and water it well in its first summer."
  :canceled  => "This order was canceled."
}

table news_tone(stage: Stage) -> Literal {
  :on_hold => "warning"
  :ready   => "success"
  else     => ""
}

const steps: [Stage] = [:waiting, :grafted, :ready, :collected]

view Progress(stage: Stage) {
  <ol class="progress" aria-label="Progress">
    for step in steps {
      <li class.done={Int(step) <= Int(stage)} aria-current={if step == stage { "step" }}>
        <span class="dot"><Icon name={icons.check}/></span>
        {step.label}
      </li>
    }
  </ol>
}

view CancelButton(order: Summary) {
  live decision = calls.deciding_on(order.version)
  var is_asking = false

  <button class="small" on.click={@is_asking = true}>"Cancel this order"</button>
  if @is_asking {
    <dialog.AlertDialog aria-label="Cancel order {order.number}?" on.close={@is_asking = false}>
      <h2>"Cancel order {order.number}?"</h2>
      <form on.submit={await Server.orders.cancel(@decision.seen, form)}>
        <p>"Any wood that's reserved for it goes to whoever is next. This can't be undone."</p>
        <div><label>"Reason (optional)" <textarea name="remark"></textarea></label></div>
        <footer>
          <button type="button" on.click={@is_asking = false}>"Keep it"</button>
          <button class="danger">"Yes, cancel it"</button>
        </footer>
      </form>
    </dialog.AlertDialog>
  }
}
