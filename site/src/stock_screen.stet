// The grower's roots and varieties, and how many pieces there are of each.
import fields
import icons { Icon }
import extra/data_table { Column }
import ../../share/garden { Fruit, Height, Soil }
import ../../src/sample
import ../../src/stock { Stocked }
import ../../src/wood { Kind, Root, Variety, Wood }
import ./layout { Shell }
import ./wood_order { by_name }
import ./wood_form { EditWoodDialog, NewWoodDialog }

view StockScreen() at "/stock" in Shell {
  live woods = await Server.stock.list()
  var adding: Kind? = none

  <title>"Stock"</title>
  <header>
    <hgroup>
      <h1>"Stock"</h1>
      <p>"The roots and the fruit wood that you have to graft with."</p>
    </hgroup>
    <button on.click={@adding = :root(Root { height: :bush, soils: [:loam] })}>
      <Icon name={icons.plus}/>
      "Add a root"
    </button>
    <button on.click={@adding = :variety(Variety {})}>
      <Icon name={icons.plus}/>"Add a variety"
    </button>
  </header>
  if @woods.is_empty() { <FirstSteps/> }
  <WoodTable
    title="Roots"
    columns={root_columns()}
    woods={@woods.filter(it => it.wood.kind is :root(_))}
  />
  <WoodTable
    title="Varieties"
    columns={variety_columns()}
    woods={@woods.filter(it => it.wood.kind is :variety(_))}
  />
  if @adding is some(kind) { <NewWoodDialog kind={kind} on.close={@adding = none}/> }
}

view FirstSteps() {
  <div class="card stack">
    <h2>"Set up your nursery"</h2>
    <p>
      "Add your roots and varieties here, and then tick the pairs that join. Gardeners can order as soon as one pair is ticked."
    </p>
    <div class="row">
      <button class="primary" on.click={await Server.sample.load()}>"Load a sample nursery"</button>
      <span class="muted">
        "Its pairs are only an illustration, so check them before you graft."
      </span>
    </div>
  </div>
}

// One line of either table. A variety has no height or soils.
data WoodLine {
  id: Text,
  name: Text,
  fruit: Text,
  about: Text,
  height: Height? = none,
  soils: Text = "",
  is_bridge_only: Bool = false,
  on_hand: Int,
  reserved: Int,
  free: Int,
}

WoodLine is fields.Fields

fn WoodLine.new(stocked: Stocked) -> WoodLine {
  Wood { name, fruit, about, on_hand, kind } = stocked.wood
  line = WoodLine {
    id: stocked.id,
    name,
    fruit: fruit.label,
    about,
    on_hand,
    reserved: stocked.reserved,
    free: on_hand - stocked.reserved,
  }

  match kind {
    :root(root) => WoodLine { ..line, height: root.height, soils: soil_list(root.soils) }
    :variety(variety) => WoodLine { ..line, is_bridge_only: not variety.is_offered }
  }
}

fn soil_list(soils: [Soil]) -> Text {
  Soil.all.filter(soil => soils.has(soil)).map(soil => Text(soil.label)).join(", ")
}

fn root_columns() -> List<Column> {
  columns_around([data_table.column("height", "Height"), data_table.column("soils", "Soils")])
}

fn variety_columns() -> List<Column> {
  columns_around([data_table.column("about", "Description", sortable: false, cell_class: "wrap")])
}

fn columns_around(middle: List<Column>) -> List<Column> {
  first: List<Column> = [data_table.column("name", "Name"), data_table.column("fruit", "Fruit")]
  last: List<Column> = [
    data_table.column("on_hand", "On hand"),
    data_table.column("reserved", "Reserved"),
    data_table.column("free", "Free"),
    data_table.actions_column("Actions", width: 80),
  ]
  first + middle + last
}

view WoodTable(title: Str, columns: List<Column>, woods: List<Stocked>) {
  live table = data_table.table(
    by_name(woods).map(it => WoodLine(it)),
    line => line.id,
    columns,
    default_sort: "fruit",
  )

  var edited_id: Text? = none

  if woods.first_where(it => it.id == @edited_id) is some(stocked) {
    <EditWoodDialog stocked={stocked} on.close={@edited_id = none}/>
  }
  <section aria-label={title}>
    <header>
      <h2>{title}</h2>
      <div class="search">
        <data_table.Search table={@table} label="Search {title.lower_ascii()}"/>
      </div>
    </header>
    <data_table.Table table={@table} label={title} empty="There are none yet.">
      view cell(line, field) {
        match field {
          "name" => {
            <strong>{line.name}</strong>
            if line.is_bridge_only { " " <span class="badge">"Bridge only"</span> }
          }
          "actions" => <button
            class="small"
            aria-label="Edit {line.name}"
            on.click={@edited_id = line.id}
          >
            "Edit"
          </button>
          "free" => <strong class.danger={line.free == 0}>"{@table.cell_text(line, field)}"</strong>
          "height" => if line.height is some(height) { "{height.label}, {height.span}" }
          else => "{@table.cell_text(line, field)}"
        }
      }
    </data_table.Table>
    if @table.page_count > 1 {
      <data_table.Footer table={@table} label="Pages of {title}"/>
    }
  </section>
}
