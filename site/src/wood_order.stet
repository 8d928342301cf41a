// The order in which the grower's screens list wood.
import locale
import ../../src/stock { Stocked }

pub fn by_name(take woods: List<Stocked>) -> List<Stocked> {
  var sorted = woods
  locale.sort_by(edit sorted, it => it.wood.name)
  sorted
}
