// Someone's basket, as it's saved. It reserves nothing.
import calls
import ./planner { Request }
import ./wood { Label }

const max_lines = 20
const max_trees = 100

// `added_as` is what the variety was called when the line was added.
pub data Line { request: Request, quantity: Int, added_as: Label } where 1 <= quantity <= max_trees

pub data Basket { lines: List<Line> = [] }
  where lines.size <= max_lines and lines.sum(line => line.quantity) <= max_trees

pub fn Basket.size(self) -> Int { @lines.sum(line => line.quantity) }

// One request for each tree, in the order of the lines.
pub spec fn Basket.wanted(self) -> [Request] {
  @lines.flat_map(line => range_list(0, line.quantity).map(_ => line.request))
}

pub fn Basket.trees(self) -> List<Request> {
  claim result == @wanted()

  var found = List<Request>()
  for at, line in @lines {
    invariant found
      == @lines[..at].flat_map(above => range_list(0, above.quantity).map(_ => above.request))

    copies = List.filled(line.quantity, line.request)
    prove copies == range_list(0, line.quantity).map(_ => line.request)
    found.append(copies)
  }

  found
}

pub fn Basket.line_for(self, request: Request) -> Line? {
  copy try @lines.first_where(line => line.request == request)
}

// Gives the line for this tree that quantity. If there's none, it's added at the end.
pub fn Basket.with_line(self, request: Request, quantity: Int, added_as: Label) -> Basket {
  check_quantity(quantity)
  var lines = copy @lines
  match lines.find_where(other => other.request == request) {
    some(at) => lines[at].quantity = quantity
    none => lines.push(Line { request, quantity, added_as })
  }

  if lines.size > max_lines {
    fail calls.invalid("A basket holds up to {max_lines} lines. Order these first, or remove one.")
  }

  if lines.sum(other => other.quantity) > max_trees { fail too_many_trees() }
  Basket { lines }
}

pub fn Basket.without(self, request: Request) -> Basket {
  Basket { lines: @lines.filter(line => line.request != request) }
}

pub fn check_quantity(quantity: Int) {
  if quantity < 1 {
    fail calls.invalid("Enter a quantity of 1 or more.", field: "quantity")
  }

  if quantity > max_trees { fail too_many_trees() }
}

fn too_many_trees() -> calls.CallError {
  calls.invalid("A basket holds up to {max_trees} trees.", field: "quantity")
}
