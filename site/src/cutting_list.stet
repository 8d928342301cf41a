// How much of each wood to bring to the bench.
import locale
import ../../src/trees { Tree }

pub view CuttingList(trees: List<Tree>) {
  <div class="cutting-list">
    <Pile title="Roots to lift" part="root-wood" names={trees.filter_map(tree => tree.root)}/>
    <Pile title="Bridges to cut" part="bridge-wood" names={trees.filter_map(tree => tree.bridge)}/>
    <Pile title="Varieties to cut" part="top-wood" names={trees.map(tree => tree.variety)}/>
  </div>
}

// `names` has a wood's name once for each piece.
view Pile(title: Str, part: Literal, names: List<Text>) {
  <div class="card pile {part}">
    <h2>{title}</h2>
    if names.is_empty() { <p class="muted">"None"</p> }
    <ul aria-label={title}>
      for (name, count) in tally(names) key name { <li><strong>"{count}"</strong> " × {name}"</li> }
    </ul>
  </div>
}

fn tally(names: [Text]) -> List<(Text, Int)> {
  var counts = Map<Text, Int>()
  for name in names { counts.get_or_insert(name, 0) += 1 }
  var lines = counts.map((name, count) => (name, count))
  locale.sort_by(edit lines, line => line.0)
  lines
}
