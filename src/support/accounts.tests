// Getting a client for someone, in a scene.
import server/scenarios {
  Checkpoint, TestClient, anonymous, as_user, becomes_true, checkpoint, last_as_reply,
}
import ../account
import ../people
import ../reset
import ../roles { Role }

// The settings in `play` add the secretary, who is `signed_in("secretary")`.
pub fn signed_in(name: Str) -> TestClient {
  signing_in = Server.account.sign_in("{name}@example.com", "a-password")
  as_user(name).with_login(anonymous().post_call(signing_in))
}

// Returns someone whom the secretary has invited, and who has accepted.
pub fn joined(name: Str, role: Role = :member) -> TestClient {
  (secretary, since) = (signed_in("secretary"), checkpoint())
  secretary.send(Server.people.invite(name, "{name.lower_ascii()}@example.com", role))
  anonymous().send(Server.reset.set_password(mailed_code(name, since), "a-password"))
  signed_in(name)
}

pub fn id_of(name: Str) -> Text {
  everyone = signed_in("secretary").send(Server.people.list())
  copy (everyone.first_where(it => it.name == name) else panic("not listed")).id
}

// Returns the code in the newest mail to them, which starts with a link that ends in it.
pub fn mailed_code(name: Str, since: Checkpoint) -> Text {
  to_them: Text = "MAIL {name.lower_ascii()}@example.com"
  expect becomes_true(20s, () => not since.outgoing_calls(to_them).is_empty())
  line = copy last_as_reply(since.outgoing_calls(to_them)).body.lines()[0]
  Text(line.cut('#').1 else line)
}
