// The grower's work, one stage at a time.
import icons { Icon }
import widgets/tabs
import ../../share/stages { Stage }
import ../../src/bench { Job }
import ./cutting_list { CuttingList }
import ./job_table { JobTable }
import ./layout { Shell }
import ./marking { DirectGraftNotice, Failure, FailureDialog }
import ./ticking { TickBar, Ticks }

table Tab    | stage: Stage | title: Str | empty: Str {
  to_graft   | :waiting     | "To graft" | "The bench is clear."
  healing    | :grafted     | "Healing"  | "No grafts are healing."
  to_collect | :ready       | "Ready"    | "No trees are waiting to be collected."
  on_hold    | :on_hold     | "On hold"  | "No orders are short of wood."
}

view BenchScreen(edit tab: Tab = :to_graft) at "/bench" in Shell {
  live jobs = await Server.bench.jobs()
  live shown = at_stage(@jobs, @tab.stage)

  <title>"Bench list"</title>
  <header>
    <hgroup><h1>"Bench list"</h1><p>"Mark each tree off as you go."</p></hgroup>
    <button class="wide-only screen-only" on.click={Window.print()}>
      <Icon name={icons.printer}/>"Print"
    </button>
  </header>
  <tabs.Tabs
    id="stages"
    aria-label="Stage"
    items={Tab.all}
    selected={@tab}
    on.select={@tab = value}
  >
    view label(one) {
      count = at_stage(@jobs, one.stage).size
      "{one.title} "
      <span class="badge" class.warning={one is :on_hold and count > 0}>"{count}"</span>
    }
  </tabs.Tabs>
  <tabs.Panel id="stages" class="stack">
    <StageList key={@tab} tab={@tab} jobs={@shown}/>
  </tabs.Panel>
}

// The ticks and the dialog outlast the table, which goes if every order leaves this stage.
view StageList(tab: Tab, jobs: List<Job>) {
  var ticks: Ticks = Map()
  var failure: Failure? = none

  if jobs.is_empty() {
    <p class="empty">{tab.empty}</p>
  } else {
    if tab is :to_graft { <CuttingList trees={jobs.map(job => job.summary.tree)}/> }
    for job in jobs {
      if job.direct_root is some(root) { <DirectGraftNotice order={job.summary} root={root}/> }
    }
    if tab is :on_hold {
      <p class="alert warning">
        "These get wood by themselves, oldest first, as soon as you add stock or approve a pair that will do."
      </p>
    }
    <JobTable
      title={tab.title}
      stage={tab.stage}
      jobs={jobs}
      ticks={edit @ticks}
      on.failure={@failure = value}
    />
  }
  <TickBar stage={tab.stage} ticks={edit @ticks}/>
  if @failure is some(failure) {
    <FailureDialog failure={failure} on.close={@failure = none}/>
  }
}

fn at_stage(jobs: [Job], stage: Stage) -> List<Job> {
  jobs.filter(job => job.summary.stage == stage)
}
