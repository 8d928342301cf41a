// Ticking several orders on the bench list, and giving them one mark. The table's own selection
// won't do, since it forgets a row that leaves the list, and the grower has to be told of those.
import calls { Seen }
import widgets/dialog
import ../../share/stages { Stage, Step }
import ../../src/bench
import ../../src/orders { Version }
import ./marking { StepButton, steps_forward }
import ./undoing

// Each order as it was when it was ticked, by its number.
pub type Ticks = Map<Int, Version>

pub view TickBar(stage: Stage, edit ticks: Ticks) {
  var refusal = ""

  fn mark(step: Step) {
    @refusal = ""

    // allow(unchecked-edit): These are the versions that were shown when they were ticked.
    marked = await Server.bench.mark_all(Seen.of(@ticks.values()), step) catch e {
      if e.code != "changed" { fail e }
      @refusal = e.message
      current = Set.of((await Server.bench.jobs()).map(job => job.summary.version))
      @ticks.retain((_, version) => current.has(version))
      return
    }

    for version in marked { @ticks.swap_remove(version.number) }
    undoing.offer(:ticked, marked, step)
  }

  if not (@ticks.is_empty() and @refusal.is_empty()) {
    <div class="card stack tick-bar screen-only">
      if not @refusal.is_empty() { <p class="alert warning" role="alert">{@refusal}</p> }
      <div class="row">
        <strong role="status">"{@ticks.size.with_noun("order", "orders")} ticked"</strong>
        <button class="ghost apart" on.click={(@ticks, @refusal) = (Map(), "")}>"Clear"</button>
        for step in steps_forward(stage) {
          <StepButton
            step={step}
            subject="the ticked orders"
            is_prominent={true}
            disabled={@ticks.is_empty()}
            on.click={
              if step is not :fail_to_take or await confirm_failures(@ticks.size) {
                await mark(step)
              }
            }
          />
        }
      </div>
    </div>
  }
}

fn confirm_failures(count: Int) -> Bool {
  await dialog.confirm(
    "Did {count.with_noun("graft", "grafts")} fail?",
    detail: "Each goes back on the bench list with fresh wood, or on hold if there's none. This can't be undone.",
    accept: "Yes, mark as failed",
    is_destructive: true,
  )
}
