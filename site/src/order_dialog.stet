// Shows a gardener the tree that would be made for them, and takes their order or fills their
// basket.
import calls
import router
import widgets/dialog
import widgets/toasts
import ../../share/garden { Height }
import ../../src/baskets
import ../../src/orders
import ../../src/shop { Answer, Proposal, Reason, Refusal }
import ../../src/trees { Choice }
import ./order_parts { Explanation }
import ./tree_drawing { TreeDrawing }

pub const waiting = "Waiting to hear what can be made for this garden…"

// The answer follows the stock, so it can turn into a refusal while this is open. It's none while
// the answer for another height is on its way.
pub view OrderDialog(name: Str, answer: Answer?, on.height: Height, on.close) {
  <dialog.Dialog class="roomy" aria-label="Order {name}" on.close={on.close()}>
    // Otherwise the note would get the focus, and a phone's keyboard would hide the tree.
    <h2 tabindex="-1" autofocus>"Your {name} tree"</h2>
    match answer {
      none => {
        <p role="status">{waiting}</p>
        <footer><button on.click={on.close()}>"Close"</button></footer>
      }
      some(:yes(proposal)) => {
        <OrderForm proposal={proposal} on.close={on.close()}/>
        <BasketForm proposal={proposal} on.close={on.close()}/>
      }
      some(:no(refusal)) => {
        <p class="alert warning" role="alert">"This tree can no longer be made."</p>
        <div class="row">
          <WhyNot name={name} refusal={refusal} on.height={on.height(value)}/>
        </div>
        <footer><button on.click={on.close()}>"Close"</button></footer>
      }
    }
  </dialog.Dialog>
}

view OrderForm(proposal: Proposal, on.close) {
  live tree = proposal.tree
  live decision = calls.deciding_on(Choice { plan: proposal.plan, tree: proposal.tree })

  <form
    on.submit={
      number = await Server.orders.place(proposal.request, @decision.seen, form)
      toasts.show("Thank you. Your order is on the bench list.", kind: :success)
      router.push("/trees/{number}")
    }
  >
    <div class="beside">
      <TreeDrawing tree={@tree}/>
      <div class="stack">
        <Explanation tree={@tree}/>
        if not proposal.about_root.is_blank() { <p class="muted">{proposal.about_root}</p> }
        if proposal.is_last {
          <p class="alert">"This takes our last piece of one of these woods."</p>
        }
        <div>
          <label>
            "A note for the grower (optional)" <textarea name="remark" rows="3"></textarea>
          </label>
        </div>
      </div>
    </div>
    <footer>
      <button type="button" on.click={on.close()}>"Not now"</button>
      <button class="primary">"Order this tree"</button>
    </footer>
  </form>
}

view BasketForm(proposal: Proposal, on.close) {
  <form
    class="to-basket"
    on.submit={
      await Server.baskets.add(proposal.request, form)
      toasts.show("{proposal.tree.variety} is in your basket.", kind: :success)
      await on.close()
    }
  >
    <p class="muted">"Planting several? A basket's trees are planned and ordered together."</p>
    <div><label>"Quantity" <input name="quantity" inputmode="numeric" value="1"/></label></div>
    <button>"Add to basket"</button>
  </form>
}

table explain(reason: Reason) -> Str {
  :sold_out    => "We have no more of this wood."
  :roots_taken => "The root or bridge that it needs has run out."
  :no_match    => "None of our roots for this garden will carry it."
}

pub view WhyNot(name: Str, refusal: Refusal, on.height: Height) {
  <p class="why-not">{explain(refusal.reason)}</p>
  for height in refusal.other_heights {
    <button class="small" aria-label="Try {name} as a {height.label}" on.click={on.height(height)}>
      "Try {height.label}"
    </button>
  }
}
