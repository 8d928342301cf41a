// Scenes get their users from `joined` and `signed_in`, and from people.tests.
import test_tabs { BrowserTab, css, open_tab }
import server/scenarios {
  Checkpoint, Reply, TestClient, anonymous, as_user, becomes_true, checkpoint,
}
import ./helpers { mail_to }
import ./main { play }
import ./sample { open_nursery }

// `Server.FILE.NAME(…)` makes the call that the page would. A client's `send` sends it and returns
// the result, or fails as it would on the page. `post_call` returns the whole reply.
pub fn joined(name: Str) -> TestClient { joined_as(name, name) }

// `mailbox` is the part of their address before the @.
pub fn joined_as(name: Str, mailbox: Str) -> TestClient { joined_at(name, "{mailbox}@example.com") }

pub fn joined_at(name: Str, address: Str) -> TestClient {
  since = checkpoint()
  _ = post_join(name, address, none)
  as_user(address.cut('@').0).with_login(post_join(name, address, code_for(address, since)))
}

fn post_join(name: Str, address: Str, code: Text?) -> Reply {
  anonymous().post_call(Server.account.join(name, address, "a-password", code))
}

pub fn mailed_code(name: Str, since: Checkpoint) -> Text { code_for("{name}@example.com", since) }

// Returns the code in the newest mail to them, which starts with that or with a link that ends in
// it.
fn code_for(address: Str, since: Checkpoint) -> Text {
  expect becomes_true(20s, () => not mail_to(address, since).is_empty())
  line = copy mail_to(address, since).reversed()[0][0]
  Text(line.cut('#').1 else line)
}

// The settings in `play` add an admin, who is `signed_in("admin")`.
pub fn signed_in(name: Str) -> TestClient {
  signing_in = Server.account.sign_in("{name}@example.com", "a-password")
  as_user(name).with_login(anonymous().post_call(signing_in))
}

pub fn sign_in_by_form(tab: BrowserTab, name: Str, password: Str) {
  tab.type("Email", "{name}@example.com")
  tab.type("Password", password)
  tab.click("Sign in")
}

test "signing in takes the right password, which its owner can change" with scenarios, test_tabs {
  play(() => {
    (_, tab) = (joined("ann"), open_tab("/"))
    sign_in_by_form(tab, "ann", "a-wrong-one")
    expect tab.is_visible("Those details don't match an account.")
    sign_in_by_form(tab, "ann", "a-password")
    tab.visit("/account")
    tab.type("Current password", "a-password")
    tab.type("New password", "another-password")
    tab.click("Change password")
    expect tab.is_visible("Your password has been changed.")
  })
}

test "a visitor joins by the form, and is then at the address that they opened"
    with scenarios, test_tabs {
  play(() => {
    (_, tab) = (open_nursery(), open_tab("/?soil=clay"))
    tab.click("Create an account")
    tab.type("Email", "ann@example.com")
    tab.type("Name", "Ann")
    tab.type("Password", "a-password")
    since = checkpoint()
    tab.click("Join")
    tab.type("Code", mailed_code("ann", since))
    tab.click("Join")
    expect tab.is_checked("Clay")
      and tab.is_visible("6 of 11 varieties can be made for this garden.")
    expect tab.texts(css("nav a")) == ["Shop", "Basket", "My trees"]
  })
}

test "nobody joins without the code that was mailed to their address" with scenarios {
  play(() => {
    since = checkpoint()
    _ = post_join("ann", "ann@example.com", none)
    code = mailed_code("ann", since)
    expect post_join("bo", "bo@example.com", code).contains("That code is wrong")
    expect anonymous().send(Server.account.sign_in("bo@example.com", "a-password")) fails _
  })
}
