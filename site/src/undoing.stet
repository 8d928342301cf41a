// The toast that offers to take back a grower's last mark.
import calls { Seen }
import widgets/toasts
import ../../share/stages { Step }
import ../../src/bench
import ../../src/orders { Version }

// An order is marked by its own button, or among those that are ticked. Each way has at most one
// offer showing, which its next mark replaces.
pub type Way = own_button | ticked

// `marked` has the versions that the mark made. This belongs to no view, so that it outlasts the
// marked rows, and a move to another stage's tab.
pub action offer(way: Way, marked: List<Version>, step: Step) {
  restart if running for way

  undo = step.undo() else return
  subject = match way {
    :own_button => "Order {marked[0].number}"
    :ticked => marked.size.with_noun("order", "orders")
  }

  if not await toasts.show_with_button("{subject}: {step.to.label}", "Undo", kind: :success) {
    return
  }

  // Each call has its own words for an order that has changed meanwhile.
  match way {
    // allow(unchecked-edit): This is the version that their own mark made.
    :own_button => _ = await Server.bench.mark(Seen.of(marked[0]), undo)
    // allow(unchecked-edit): These are the versions that their own mark made.
    :ticked => _ = await Server.bench.mark_all(Seen.of(marked), undo)
  }
}
