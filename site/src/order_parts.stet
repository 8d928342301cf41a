// Small parts of an order that several screens show.
import ../../share/stages { Stage }
import ../../src/trees { Tree }

pub view StageBadge(stage: Stage) { <span class="badge {stage.tone}">{stage.label}</span> }

pub fn garden_of(tree: Tree) -> Text {
  "{tree.height.label}, for {tree.soil.label.lower_ascii()} soil"
}
