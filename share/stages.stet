// The stages that an order goes through. Only a waiting order has wood reserved. One that's on hold
// has none, because something that it needed was lost after it was ordered.

pub table Stage | label: Str         | tone: Literal {
  on_hold       | "On hold"          | "warning"
  waiting       | "Wood reserved"    | "hue-1"
  grafted       | "Grafted"          | "primary"
  ready         | "Ready to collect" | "success"
  collected     | "Collected"        | ""
  canceled      | "Canceled"         | "danger"
}
