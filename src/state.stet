// What the server saves, and the rules that it follows. Rows are held in memory, and each change is
// synced to a log on disk before the reply is sent.
import unicode
import server/members
import server/saved_state
import server/store
import ./planner { Pair }
import ./roles { Role }
import ./wood { Wood }

// A form shows the message that follows each `where`.
pub type UserName = Text
  where not it.is_blank() and it.char_count() <= 100, "Enter a name of up to 100 characters."

pub data WoodIndexes { name: store.Index<Text> }

pub WoodIndexes is store.Indexes<Text, Wood> {
  fn add_keys(edit self, _id: Text, wood: Wood) { @name.add_unique(unicode.name_key(wood.name)) }
}

pub data Approval { grower_id: Text, at: Moment }

pub type State {
  // By user id. Show these to others, and not email addresses.
  pub names: store.Table<Text, UserName> = store.Table(),
  pub woods: store.Table<Text, Wood, store.InMemory, WoodIndexes> = store.Table(),  // by id
  pub pairs: store.Table<Pair, Approval> = store.Table(),
}

pub State is store.Tables

pub const database = saved_state.Database<State>.new()

// Users sign in with an email address that they've shown is theirs. Their session is in a cookie.
pub const store_options: saved_state.Options = saved_state.Options {
  members: members.Options {
    token_transport: :cookie,
    names: :confirmed_emails,
    // So that an admin who leaves can be removed by another. Any admin can then demote or disable
    // the rest, so say that in your README.
    top_role: Role.admin.rank(),
  },
}

pub State is saved_state.Stored {
  keeps_members = true
  keeps_jobs = true
  staff_role = Role.grower.rank()  // The lowest rank for an export that takes `Staff`.

  // This runs after every change, whichever mutation, job or sign-up made it. If a rule is broken,
  // nothing is saved. To add a rule, copy one of these, and test it in state.tests.
  fn rules(before: State, after: State, edit tx: saved_state.Tx) {
    // A new table won't compile until it's listed here. Give it a rule, or write `name: _`.
    State { names, woods, pairs } = after
    is_grower = tx.role >= Role.grower.rank()

    only_own_name = names.all_changes(before.names, (member_id, _, _) => member_id == tx.user_id)
    tx.guard_rule("only a grower sets someone else's name", is_grower or only_own_name)

    stock_is_unchanged = woods.all_changes(before.woods, (_, _, _) => false)
    tx.guard_rule("only a grower changes the stock", is_grower or stock_is_unchanged)

    pairs_are_unchanged = pairs.all_changes(before.pairs, (_, _, _) => false)
    tx.guard_rule("only a grower approves or withdraws a pair", is_grower or pairs_are_unchanged)

    keeps_kind = woods.all_changes(before.woods, (_, was, now) => {
      was is none or now is none or was?.is_root() == now?.is_root()
    })

    tx.guard_rule("a root stays a root, and a variety a variety", keeps_kind)
  }
}
