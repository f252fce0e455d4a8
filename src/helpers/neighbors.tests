// The people in a scene: how they join and sign in, and where they live.
import calls { Edit }
import test_tabs { BrowserTab, open_blank_tab }
import server/scenarios {
  Checkpoint, Reply, TestClient, anonymous, as_user, becomes_true, checkpoint, last_as_reply,
}
import ../../share/joining { anyone_may_join }
import ../account { UserName }
import ../homes
import ../people
import ../reset
import ../roles { Role }
import ../streets

// `Server.FILE.NAME(…)` makes the call that the page would. A client's `send` sends it and returns
// the result, or fails as it would on the page. `post_call` returns the whole reply.
pub fn joined(name: Str) -> TestClient {
  if not anyone_may_join { return invited(name).0 }
  since = checkpoint()
  _ = post_join(name, none)
  as_user(name).with_login(post_join(name, mailed_code(name, since)))
}

pub fn post_join(name: Str, code: Text?) -> Reply {
  anonymous().post_call(Server.account.join(name, "{name}@example.com", "a-password", code))
}

// Returns the code in the newest mail to them, which starts with that or with a link that ends in
// it.
pub fn mailed_code(name: Str, since: Checkpoint) -> Text {
  to_them: Text = "MAIL {name.lower_ascii()}@example.com"
  expect becomes_true(20s, () => not since.outgoing_calls(to_them).is_empty())
  line = copy last_as_reply(since.outgoing_calls(to_them)).body.lines()[0]
  Text(line.cut('#').1 else line)
}

// The settings in `play` add an admin, who is `signed_in("admin")`.
pub fn signed_in(name: Str) -> TestClient {
  signing_in = Server.account.sign_in("{name}@example.com", "a-password")
  as_user(name).with_login(anonymous().post_call(signing_in))
}

pub fn sign_in_by_form(tab: BrowserTab, name: Str, password: Str) {
  tab.type("Email", "{name}@example.com")
  tab.type("Password", password)
  tab.click("Sign in")
}

pub fn tab_in_zone(name: Str, zone: Str) -> BrowserTab {
  tab = open_blank_tab()
  tab.set_time_zone(zone)
  tab.visit("/")
  sign_in_by_form(tab, name, "a-password")
  tab
}

// Returns the code in their link.
pub fn invite(sender: TestClient, name: Str, role: Role) -> Text {
  since = checkpoint()
  sender.send(Server.people.invite(name, "{name}@example.com", role))
  mailed_code(name, since)
}

// Returns whether the link worked.
pub fn accept(code: Text) -> Bool {
  anonymous().send(Server.reset.set_password(code, "a-password")) catch e {
    expect e.kind is :forbidden | :invalid
    return false
  }

  true
}

// Returns someone whom the admin has invited, and their account's id.
pub fn invited(name: Str, role: Role = :resident) -> (TestClient, Text) {
  admin = signed_in("admin")
  expect accept(invite(admin, name, role))
  (signed_in(name), id_of(admin, name))
}

pub fn id_of(staff: TestClient, name: Str) -> Text {
  everyone = staff.send(Server.people.list())
  copy (everyone.first_where(it => it.email == "{name}@example.com") else panic("not listed")).id
}

// Returns the id of a street, which is added if it isn't listed yet.
pub fn street_named(name: Str) -> Text {
  admin = signed_in("admin")
  listed = admin.send(Server.streets.list())
  listed.first_where(it => it.name == name)?.id else admin.send(Server.streets.add(name))
}

// Has someone join and choose their street.
pub fn resident(name: Str, street: Str) -> TestClient {
  person = joined(name)
  person.send(Server.homes.choose(street_named(street)))
  person
}

// Streets are given by their names, and none is no street.
pub fn move(name: Str, from: Str? = none, to: Str? = none, by: Str = "admin") {
  change = Edit.of(from.map(it => street_named(it)), to.map(it => street_named(it)))
  _ = signed_in(by).send(Server.homes.move(id_of(signed_in("admin"), name), change))
}

pub fn rename(person: TestClient, name: UserName) {
  _ = person.send(Server.account.rename(Edit.of(person.send(Server.account.my_name()), name)))
}

// Has the owner of `mailbox`@example.com join Elm, under the name Ann.
pub fn called_ann(mailbox: Str) -> TestClient {
  person = resident(mailbox, "Elm")
  rename(person, "Ann")
  person
}
