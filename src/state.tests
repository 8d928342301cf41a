// These tests break each rule in `State.rules` on purpose. The mutations never do, so nothing else
// would notice if a rule were weakened or removed.
import ./wood { Root, Variety }

const quince = Wood {
  name: "Quince",
  fruit: :pear,
  on_hand: 1,
  kind: :root(Root { height: :bush, soils: [:loam] }),
}

fn sample_state() -> State {
  var sample = State {}
  sample.woods.insert("quince", quince)
  sample
}

// Returns the name of the rule that this edit breaks, or "" if it's allowed. Gus is a grower, and
// everyone else is a gardener.
fn broken_rule(user_id: Str, make_edit: fn(edit State)) -> Text {
  role = if user_id == "gus" { Role.grower } else { Role.gardener }
  before = sample_state()
  var after = copy before, tx = saved_state.fake_tx(user_id, Moment.epoch(), role.rank())
  make_edit(edit after)
  saved_state.run_rules(before, after, edit tx)
  if tx.broken_rule is some(rule) { "{rule.text()}" } else { "" }
}

test "only a grower sets someone else's name" {
  expect broken_rule(each("ann", "gus"), db => db.names.put("ann", "Ann")) == ""
  expect broken_rule("bo", db => db.names.put("ann", "Ann"))
    == "only a grower sets someone else's name"
}

test "only a grower changes the stock" {
  more = Wood { ..quince, on_hand: 9 }
  expect broken_rule("gus", db => db.woods.put("quince", more)) == ""
  expect broken_rule("ann", db => db.woods.put("quince", more)) == "only a grower changes the stock"
}

test "a root stays a root, and a variety a variety" {
  expect broken_rule("gus", db => db.woods.put("quince", Wood {
    ..quince,
    kind: :variety(Variety {}),
  })) == "a root stays a root, and a variety a variety"
}

test "only a grower approves or withdraws a pair" {
  approval = Approval { grower_id: "gus", at: Moment.epoch() }
  expect broken_rule("gus", db => db.pairs.put(("hardy", "quince"), approval)) == ""
  expect broken_rule("ann", db => db.pairs.put(("hardy", "quince"), approval))
    == "only a grower approves or withdraws a pair"
}
