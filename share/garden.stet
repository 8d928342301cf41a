// The words that gardeners and growers share for fruit, height and soil.

pub table Fruit | label: Str | plural: Str {
  apple         | "Apple"    | "Apples"
  pear          | "Pear"     | "Pears"
  quince        | "Quince"   | "Quinces"
  medlar        | "Medlar"   | "Medlars"
  plum          | "Plum"     | "Plums"
  apricot       | "Apricot"  | "Apricots"
  peach         | "Peach"    | "Peaches"
  cherry        | "Cherry"   | "Cherries"
  other         | "Other"    | "Other fruit"
}

// How tall a tree is when it's full grown.
pub table Height | label: Str      | span: Str      | hint: Str {
  dwarf          | "Dwarf"         | "up to 2.5 m"  | "For a pot, a wall or a small bed"
  bush           | "Bush"          | "2.5 to 3.5 m" | "Picked from the ground"
  half           | "Half-standard" | "3.5 to 5 m"   | "Room to mow underneath"
  standard       | "Standard"      | "over 5 m"     | "For an orchard or a paddock"
}

pub table Soil | label: Str | hint: Str {
  loam         | "Loam"     | "Dark and crumbly"
  clay         | "Clay"     | "Sticky, and bakes hard"
  sand         | "Sand"     | "Gritty, and quick to dry"
  chalk        | "Chalk"    | "Pale, thin and stony"
  wet          | "Wet"      | "Puddles stand after rain"
}
