// The stages that an order goes through. Only a waiting order has wood reserved. One that's on hold
// has none, because something that it needed was lost after it was ordered.

pub table Stage | label: Str         | tone: Literal {
  on_hold       | "On hold"          | "warning"
  waiting       | "Wood reserved"    | "hue-1"
  grafted       | "Grafted"          | "primary"
  ready         | "Ready to collect" | "success"
  collected     | "Collected"        | ""
  canceled      | "Canceled"         | "danger"
}

// What a grower can mark off. The last three take back a mark that was made by mistake.
pub table Step | from: Stage | to: Stage  | label: Str {
  graft        | :waiting    | :grafted   | "Mark grafted"
  take_well    | :grafted    | :ready     | "It took"
  fail_to_take | :grafted    | :on_hold   | "It failed"
  collect      | :ready      | :collected | "Mark collected"
  undo_graft   | :grafted    | :waiting   | "Not grafted yet"
  undo_ready   | :ready      | :grafted   | "Not ready yet"
  undo_collect | :collected  | :ready     | "Not collected yet"
}

pub table Step.undo(self) -> Step? {
  :graft     => :undo_graft
  :take_well => :undo_ready
  :collect   => :undo_collect
  else       => none
}
