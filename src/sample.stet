// A small nursery that a grower can load into an empty stock list, to try the app. The names are
// real, but the pairs are only an illustration.
import calls
import server/backend { Staff, Tx }
import ../share/garden { Fruit, Height }
import ./state { Approval, State }
import ./valid { is_valid }
import ./wood { Root, Soils, Variety, Wood }

export mutation load(_: Staff, edit db: State, edit tx: Tx) {
  claim if succeeds and is_valid(old db) { is_valid(db) }

  if db.woods.size() > 0 {
    fail calls.invalid("The sample only goes into an empty stock list.")
  }

  var ids = Map<Text, Text>()
  for wood in roots + varieties {
    invariant every _, listed in ids { db.woods.row(listed) is not none }

    id = tx.new_id()
    db.woods.insert(id, wood)
    ids[wood.name] = id
  }

  for (upper, lowers) in joints {
    invariant if is_valid(old db) { valid.pairs_are_listed(db) }

    for lower in lowers {
      invariant if is_valid(old db) { valid.pairs_are_listed(db) }

      db.pairs.put((id_of(ids, upper), id_of(ids, lower)), Approval {
        grower_id: tx.user_id,
        at: tx.now,
      })
    }
  }
}

fn id_of(ids: Map<Text, Text>, name: Str) -> Text {
  ids.get(name) else panic("the sample's pairs name only its own woods")
}

fn root(name: Str, fruit: Fruit, on_hand: Int, height: Height, soils: Soils) -> Wood {
  Wood { name, fruit, on_hand, kind: :root(Root { height, soils }) }
}

fn variety(name: Str, fruit: Fruit, on_hand: Int, about: Str, is_offered: Bool = true) -> Wood {
  Wood { name, fruit, about, on_hand, kind: :variety(Variety { is_offered }) }
}

const roots: List<Wood> = [
  root("M9", :apple, 12, :dwarf, [:loam]),
  root("M26", :apple, 18, :bush, [:loam, :clay]),
  root("MM106", :apple, 25, :half, [:loam, :clay, :sand, :chalk]),
  root("M25", :apple, 6, :standard, [:loam, :clay, :sand, :chalk, :wet]),
  root("Quince C", :pear, 8, :dwarf, [:loam]),
  root("Quince A", :pear, 10, :bush, [:loam, :clay, :wet]),
  root("Pyrodwarf", :pear, 1, :bush, [:loam, :sand, :chalk]),
  root("Wild pear", :pear, 5, :standard, [:loam, :clay, :sand, :chalk]),
  root("Pixy", :plum, 7, :bush, [:loam]),
  root("St Julien A", :plum, 14, :half, [:loam, :clay, :chalk, :wet]),
  root("Gisela 5", :cherry, 4, :bush, [:loam]),
  root("Colt", :cherry, 9, :half, [:loam, :clay, :sand, :chalk]),
]

const varieties: List<Wood> = [
  variety(
    "Ashmead's Kernel",
    :apple,
    9,
    "A drab russet that tastes of pear drops. Keeps to March.",
  ),
  variety("Bramley", :apple, 20, "The cooker that bakes to a fluff."),
  variety("Discovery", :apple, 14, "Crisp and red, with a hint of strawberry. Ripe in August."),
  variety("Egremont Russet", :apple, 0, "Dry, sweet and nutty. Good with cheese."),
  variety("Comice", :pear, 11, "The most melting of pears. Likes a warm wall."),
  variety("Conference", :pear, 16, "Long, sweet and dependable, even in the north."),
  variety("Williams", :pear, 6, "Musky and juicy in September. The one for bottling."),
  variety(
    "Beurré Hardy",
    :pear,
    15,
    "Joins quince, and carries the pears that won't.",
    is_offered: false,
  ),
  variety("Victoria", :plum, 12, "A heavy cropper, for eating and for jam."),
  variety("Cambridge Gage", :plum, 5, "Small, green and honeyed."),
  variety("Moorpark", :apricot, 3, "The old English apricot, rich and late."),
  variety("Stella", :cherry, 8, "Dark and sweet, and needs no partner."),
]

// Each upper wood, and what it joins.
const joints: List<(Text, List<Text>)> = [
  ("Ashmead's Kernel", ["M9", "M26", "MM106", "M25"]),
  ("Bramley", ["M26", "MM106", "M25"]),
  ("Discovery", ["M9", "M26", "MM106"]),
  ("Egremont Russet", ["M9", "M26", "MM106"]),
  ("Comice", ["Quince C", "Quince A", "Wild pear"]),
  ("Conference", ["Quince C", "Quince A", "Pyrodwarf", "Wild pear"]),
  ("Williams", ["Pyrodwarf", "Wild pear", "Beurré Hardy", "Comice"]),
  ("Beurré Hardy", ["Quince C", "Quince A"]),
  ("Victoria", ["Pixy", "St Julien A"]),
  ("Cambridge Gage", ["Pixy", "St Julien A"]),
  ("Moorpark", ["St Julien A", "Victoria"]),
  ("Stella", ["Gisela 5", "Colt"]),
]
