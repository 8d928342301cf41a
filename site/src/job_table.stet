// The orders at one stage of the bench list.
import fields
import extra/data_table { Column, Query }
import ../../share/stages { Stage }
import ../../src/bench { Job }
import ./marking { Failure, StepButtons }
import ./order_parts { garden_of, LotLink, NameAndAddress }
import ./ticking { Ticks }

data JobLine { number: Int, variety: Text, bridge: Text, root: Text, garden: Text, gardener: Text }

JobLine is fields.Fields

fn JobLine.new(job: Job) -> JobLine {
  tree = job.summary.tree
  JobLine {
    number: job.number,
    variety: tree.variety,
    bridge: tree.bridge else "",
    root: tree.root else "",
    garden: garden_of(tree),
    gardener: job.summary.gardener,
  }
}

// An order that's on hold has no root to show, so its garden says what it needs.
fn columns(stage: Stage) -> List<Column> {
  var all: List<Column> = [
    data_table.column("number", "Order", width: 124),
    data_table.column("variety", "Variety"),
  ]

  if stage is :on_hold {
    all.push(data_table.column("garden", "Needs"))
  } else {
    all.push(data_table.column("bridge", "Bridge"))
    all.push(data_table.column("root", "Root"))
  }

  all.push(data_table.column("gardener", "For", cell_class: "wrap"))
  all.push(data_table.actions_column("Mark off", width: if stage is :grafted { 200 } else { 170 }))
  all
}

// A printout has only the page that's shown, so that holds a long day's work.
const page_size = 100

pub view JobTable(
  title: Str,
  stage: Stage,
  jobs: List<Job>,
  edit ticks: Ticks,
  on.failure: Failure,
) {
  var query = Query { page_size }
  live table = data_table.table(
    jobs.map(job => JobLine(job)),
    line => "{line.number}",
    columns(stage),
    @query,
    default_sort: "number",
    on.query: @query = value,
  )

  // This takes in the table's other pages too.
  fn tick_lot(lot: Int) {
    for job in jobs {
      if job.summary.lot == lot { @ticks[job.number] = job.summary.version }
    }
  }

  <data_table.Table table={@table} label={title}>
    view cell(line, field) {
      job = jobs.first_where(it => it.number == line.number) else return
      match field {
        "number" => <OrderCell job={job} ticks={edit @ticks} on.tick_lot={tick_lot(value)}/>
        "variety" => <strong>{line.variety}</strong>
        "bridge" => if line.bridge.is_empty() {
          <span class="muted">"Direct"</span>
        } else {
          <span class="badge warning">{line.bridge}</span>
        }
        "gardener" => {
          <NameAndAddress name={line.gardener} address={job.address}/>
          if not job.note.is_empty() { <q class="note">{job.note}</q> }
        }
        "actions" => <div class="mark">
          <StepButtons order={job.summary} on.failure={on.failure(value)}/>
        </div>
        else => "{@table.cell_text(line, field)}"
      }
    }
  </data_table.Table>
  if @table.page_count > 1 { <data_table.Footer table={@table} label="Pages"/> }
}

// An order that's on hold can't be marked, so it can't be ticked.
view OrderCell(job: Job, edit ticks: Ticks, on.tick_lot: Int) {
  live may_tick = job.summary.stage is not :on_hold

  <div class="order">
    if @may_tick {
      <input
        type="checkbox"
        class="screen-only"
        aria-label="Tick order {job.number}"
        checked={@ticks.has(job.number)}
        on.change={
          if checked {
            @ticks[job.number] = job.summary.version
          } else {
            @ticks.swap_remove(job.number)
          }
        }
      />
    }
    <a href="/trees/{job.number}" aria-label="Open order {job.number}">"No. {job.number}"</a>
  </div>
  if job.summary.lot is some(lot) {
    <div class="order">
      <LotLink lot={lot}/>
      if @may_tick {
        <button
          class="link screen-only"
          aria-label="Tick all of order {job.number}'s lot"
          on.click={on.tick_lot(lot)}
        >
          "Tick all"
        </button>
      }
    </div>
  }
}
