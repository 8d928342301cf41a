// How much of each wood to bring to the bench.
import locale
import ../../src/trees { Tree }
import ./counting { tally }

pub view CuttingList(trees: List<Tree>) {
  <div class="cutting-list">
    <Pile title="Roots to lift" part="root-wood" names={trees.filter_map(tree => tree.root)}/>
    <Pile title="Bridges to cut" part="bridge-wood" names={trees.filter_map(tree => tree.bridge)}/>
    <Pile title="Varieties to cut" part="top-wood" names={trees.map(tree => tree.variety)}/>
  </div>
}

// `names` has a wood's name once for each piece.
view Pile(title: Str, part: Literal, names: List<Text>) {
  <div class="card pile {part}">
    <h2>{title}</h2>
    if names.is_empty() { <p class="muted">"None"</p> }
    <ul aria-label={title}>
      for (name, count) in by_name(tally(names)) key name {
        <li><strong>"{count}"</strong> " × {name}"</li>
      }
    </ul>
  </div>
}

fn by_name(take lines: List<(Text, Int)>) -> List<(Text, Int)> {
  var sorted = lines
  locale.sort_by(edit sorted, line => line.0)
  sorted
}
