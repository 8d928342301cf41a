// The wood that the nursery keeps: roots, and the varieties that are grafted onto them.
import json { Json }
import ../share/garden { Fruit, Height, Soil }

// A form shows the message that follows each `where`.
pub type WoodName = Text
  where not it.is_blank() and it.char_count() <= 60, "Enter a name of up to 60 characters."

pub type About = Text where it.char_count() <= 200, "Keep this to 200 characters."
pub type Count = Int where 0 <= it <= 1_000_000, "Enter a number from 0 to 1,000,000."
pub type Soils = List<Soil> where 1 <= it.size <= 5, "Tick each soil that this root tolerates."

// `on_hand` counts every piece that hasn't been grafted yet, whether or not it's reserved.
pub data Wood { name: WoodName, fruit: Fruit, about: About = "", on_hand: Count, kind: Kind }

// Only growers are sent a whole Wood, and its every field is theirs to set.
pub Wood is Json

pub type Kind = root(Root) | variety(Variety)

pub data Root { height: Height, soils: Soils }

// A variety that isn't offered is kept for bridging only.
pub data Variety { is_offered: Bool = true }

// What people know a wood by.
pub data Label { name: WoodName, fruit: Fruit }

pub fn Wood.label(self) -> Label { Label { name: @name, fruit: @fruit } }

pub fn Wood.is_root(self) -> Bool { @kind is :root(_) }

// Whether this is a root that gives that height in that soil.
pub fn Wood.suits(self, height: Height, soil: Soil) -> Bool {
  @kind is :root(root) and root.height == height and root.soils.has(soil)
}

pub fn Wood.is_offered(self) -> Bool { @kind is :variety(variety) and variety.is_offered }
