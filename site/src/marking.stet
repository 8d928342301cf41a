// The buttons with which a grower marks an order off, or drops its bridge.
import calls { Seen }
import icons { Icon }
import widgets/dialog
import widgets/toasts
import ../../share/stages { Stage, Step }
import ../../src/bench { DirectRoot }
import ../../src/orders { Summary, Version }

pub table steps_forward(stage: Stage) -> List<Step> {
  :waiting => [:graft]
  :grafted => [:fail_to_take, :take_well]
  :ready   => [:collect]
  else     => []
}

fn steps_back(stage: Stage) -> List<Step> {
  Step.all.filter_map(step => step.undo()).filter(step => step.from == stage)
}

// A graft as it was when the grower pressed "It failed".
pub data Failure { seen: Seen<Version>, root: Text }

// `is_alone` is for an order's own screen, which has room for the steps back too.
pub view StepButtons(order: Summary, is_alone: Bool = false, on.failure: Failure) {
  live decision = calls.deciding_on(order.version)
  live back = if is_alone { steps_back(order.stage) } else { [] }

  <div class="row steps screen-only">
    for step in @back + steps_forward(order.stage) {
      <button
        class.primary={is_alone and step.undo() is not none}
        aria-label="{step.label}: order {order.number}"
        on.click={
          if step is :fail_to_take {
            root = order.tree.root else panic("a grafted order has a root")
            on.failure(Failure { seen: @decision.seen, root })
          } else {
            offer_undo(await Server.bench.mark(@decision.seen, step), step)
          }
        }
      >
        if step.undo() is not none { <Icon name={icons.check}/> }
        {step.label}
      </button>
    }
  </div>
}

pub view DirectGraftNotice(order: Summary, root: DirectRoot) {
  live decision = calls.deciding_on(order.version)
  live choice = calls.deciding_on(root)

  <div class="alert success row">
    <span>
      "Order {order.number} no longer needs its bridge. {order.tree.variety} can go straight onto {root.name}."
    </span>
    <button
      class="small end screen-only"
      aria-label="Graft order {order.number} directly"
      on.click={await Server.bench.drop_bridge(@decision.seen, @choice.seen)}
    >
      "Graft it directly"
    </button>
  </div>
}

// The screen draws this, so that it outlasts the order's row. The grower is then told if someone
// else has marked the order meanwhile.
pub view FailureDialog(failure: Failure, on.close) {
  var is_alive = false
  live title = "Did the graft for order {failure.seen.value.number} fail?"

  <dialog.AlertDialog aria-label={@title} on.close={on.close()}>
    <h2>{@title}</h2>
    <form
      data-never-store=""
      on.submit={
        if @is_alive {
          await Server.bench.save_root(failure.seen)
        } else {
          _ = await Server.bench.mark(failure.seen, :fail_to_take)
        }
        offer_undo.stop()
        on.close()
      }
    >
      <p>
        "It goes back on the bench list with fresh wood, or on hold if there's none. This can't be undone."
      </p>
      <div>
        <label><input type="checkbox" checked={edit @is_alive}/>"The root is alive"</label>
        <small class="muted" role="status">
          if @is_alive {
            "The {failure.root} root goes back into stock, and this order has first claim on it."
          } else {
            "The {failure.root} root is written off."
          }
        </small>
      </div>
      <footer>
        <button type="button" on.click={on.close()}>"Cancel"</button>
        <button class="danger">"Yes, it failed"</button>
      </footer>
    </form>
  </dialog.AlertDialog>
}

// This is at the top of the file so that it outlasts the row, which leaves the list once it's
// marked.
action offer_undo(version: Version, step: Step) {
  restart if running

  undo = step.undo() else return
  if await toasts.show_with_button(
    "Order {version.number}: {step.to.label}",
    "Undo",
    kind: :success,
  ) {
    // allow(unchecked-edit): This is the version that their own mark made.
    _ = await Server.bench.mark(calls.Seen.of(version), undo)
  }
}
