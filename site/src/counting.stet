// Counting things that have the same name, for lists such as "3 × M26".

// Each name and how many times it comes, in the order that they first come.
pub fn tally(names: [Text]) -> List<(Text, Int)> {
  var counts = Map<Text, Int>()
  for name in names { counts.get_or_insert(name, 0) += 1 }
  counts.map((name, count) => (name, count))
}

expect tally(["Pixy", "M26", "Pixy"]) == [("Pixy", 2), ("M26", 1)]
