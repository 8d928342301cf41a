// A drawing of a grafted tree, with each piece named, and a person beside it for scale.
import ../../share/garden { Height, Soil }
import ../../src/trees { Tree }
import ./fruit_art { FruitShape }

// The tree is always drawn this tall, so that its labels are easy to read. The person shrinks.
const tree_units = 236.0
const person_meters = 1.7

pub table typical_meters(height: Height) -> F64 {
  :dwarf    => 2.3
  :bush     => 3.2
  :half     => 4.5
  :standard => 6.5
}

pub table soil_color(soil: Soil) -> Literal {
  :loam  => "#6b4f3a"
  :clay  => "#b0683f"
  :sand  => "#d8bb7f"
  :chalk => "#cfc9b8"
  :wet   => "#586e73"
}

// Such as "Williams on Quince A, bridged with Comice".
pub fn summary(tree: Tree) -> Text {
  root = tree.root else return tree.variety
  bridge = tree.bridge else return "{tree.variety} on {root}"
  "{tree.variety} on {root}, bridged with {bridge}"
}

const fruit_spots: [(Int, Int)] = [
  (86, 92), (122, 54), (164, 62), (196, 100), (146, 104), (106, 132), (176, 138),
]

pub view TreeDrawing(tree: Tree) {
  <figure class="tree">
    <svg viewBox="0 0 250 320" role="img" aria-label={summary(tree)}>
      <rect y="256" width="250" height="64" rx="10" fill={soil_color(tree.soil)} opacity="0.55"/>
      <rect y="252" width="250" height="8" rx="4" fill="#7fae5a"/>
      <Person scale={tree_units * person_meters / typical_meters(tree.height) / 100.0}/>
      <Crown tree={tree}/>
      <g class="root-wood" class.missing={tree.root is none}>
        <path d="M140 262 V226" stroke-width="15"/>
        <path
          class="twig"
          stroke-width="5"
          d="M140 260 Q128 280 104 288 M140 260 Q152 280 178 286 M140 260 V300"
        />
        <path
          class="twig"
          stroke-width="2.5"
          d="M120 280 Q118 296 108 304 M160 279 Q164 296 174 304 M104 288 L88 290 M178 286 L196 290"
        />
      </g>
      if tree.bridge is not none {
        <path class="bridge-wood" d="M140 226 V192" stroke-width="14"/>
        <Binding y={192}/>
      }
      if tree.root is not none { <Binding y={226}/> }
    </svg>
    <figcaption>
      <dl>
        <div class="top-wood"><dt>"Variety"</dt><dd>{tree.variety}</dd></div>
        if tree.bridge is some(bridge) {
          <div class="bridge-wood"><dt>"Bridge"</dt><dd>{bridge}</dd></div>
        }
        <div class="root-wood"><dt>"Root"</dt><dd>{tree.root else "None reserved"}</dd></div>
      </dl>
    </figcaption>
  </figure>
}

view Crown(tree: Tree) {
  <g fill="#4f8a3c">
    <circle cx="140" cy="76" r="56"/>
    <circle cx="96" cy="112" r="42"/>
    <circle cx="186" cy="112" r="42"/>
  </g>
  <g fill="#66a24b">
    <circle cx="126" cy="72" r="38"/>
    <circle cx="142" cy="122" r="42"/>
  </g>
  <g class="top-wood">
    <path d="M140 226 V152" stroke-width="13"/>
    <path
      class="twig"
      stroke-width="6"
      d="M140 158 Q126 140 116 112 M140 158 Q156 138 166 112 M140 154 Q136 120 134 88"
    />
  </g>
  for i, (x, y) in fruit_spots key i {
    <g transform="translate({x} {y}) scale(0.85)"><FruitShape fruit={tree.fruit}/></g>
  }
}

// The tape around a joint.
view Binding(y: Int) {
  <g class="binding" transform="translate(140 {y})">
    <rect x="-10" y="-5" width="20" height="10" rx="3" fill="#f6efdc" stroke="#b9a97f"/>
    <path d="M-6 4 L-2 -4 M2 4 L6 -4" stroke="#b9a97f"/>
  </g>
}

// At a scale of 1, they're 100 units tall.
view Person(scale: F64) {
  <g class="person" transform="translate(32 253) scale({scale.to_fixed(2)})">
    <circle cy="-92" r="7.5"/>
    <path d="M-7 -82 H7 Q12 -82 12 -76 V-48 H8 L7 0 H1.5 L0 -42 L-1.5 0 H-7 L-8 -48 H-12 V-76 Q-12 -82 -7 -82Z"/>
  </g>
}
