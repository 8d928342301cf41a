// What a mutation owes the rules, where the prover can't get to rules.stet from its code alone. It
// claims `suits_the_rules`, whether or not the rows were valid, and the rules are proved from that.
// These definitions are only for proofs.
import ../share/stages { Step }
import ./bookkeeping { counts_follow_marks, only_recounts }
import ./diary
import ./fairness { gave_good_wood, is_untouched, moved, was_given_wood }
import ./graftable { is_settled, is_well_chosen }
import ./state { State }
import ./valid { is_valid }

pub spec type Work = mark(Step) | save_root | drop_bridge | cancel_together

// Each leaves the bench list in order and the diaries whole. The rest depends on what it changes.
pub spec fn suits_the_rules(before: State, after: State, work: Work) -> Bool {
  is_settled(after) and diary.only_grows(before, after) and match work {
    :mark(step) => gave_good_wood(before, after)
      and only_recounts(before, after, step)
      and (if is_valid(before) { counts_follow_marks(before, after, step) })
    :save_root => gave_good_wood(before, after)

    // The grower picks this tree, and not the planner, so `gave_good_wood` would ask too much.
    :drop_bridge => gave_no_needless_bridge(before, after) and only_replans(before, after)

    // A gardener can do this, so it has to show that no line of it counts as a message.
    :cancel_together => gave_good_wood(before, after)
      and diary.only_tells_of_moves(before, after)
      and raises_revisions(before, after)
  }
}

spec fn gave_no_needless_bridge(before: State, after: State) -> Bool {
  every number: Int {
    if was_given_wood(before, after, number)
        and after.orders.row(number) is some(given)
        and given.plan is some(plan) {
      plan.bridge is none or is_well_chosen(after, given.request, plan)
    }
  }
}

// An order has at most gained its wood, lost it, or been given other wood.
spec fn only_replans(before: State, after: State) -> Bool {
  every number: Int {
    is_untouched(before, after, number)
      or moved(before, after, number, :on_hold, :waiting)
      or moved(before, after, number, :waiting, :on_hold)
      or moved(before, after, number, :waiting, :waiting)
  }
}

spec fn raises_revisions(before: State, after: State) -> Bool {
  every number: Int {
    is_untouched(before, after, number)
      or (before.orders.row(number) is some(was)
        and after.orders.row(number) is some(now)
        and now.revision > was.revision)
  }
}
