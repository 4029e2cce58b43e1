// The people in a scene, each with a client that's signed in.
import server/scenarios { TestClient, anonymous, as_user, checkpoint }
import ../../share/roles { Role }
import ../account
import ../people
import ../reset
import ./inbox { mailed_code }

// The settings in `play` add an officer, who is `signed_in("officer")`.
pub fn signed_in(name: Str) -> TestClient {
  signing_in = Server.account.sign_in("{name}@example.com", "a-password")
  as_user(name).with_login(anonymous().post_call(signing_in))
}

// Returns someone whom the officer has invited, and their account's id.
pub fn invited(name: Str, role: Role) -> (TestClient, Text) {
  (officer, since) = (signed_in("officer"), checkpoint())
  officer.send(Server.people.invite(name, "{name}@example.com", role))
  anonymous().send(Server.reset.set_password(mailed_code(name, since), "a-password"))
  (signed_in(name), id_of(officer, name))
}

pub fn id_of(staff: TestClient, name: Str) -> Text {
  everyone = staff.send(Server.people.list())
  copy (everyone.first_where(it => it.email == "{name}@example.com") else panic("not listed")).id
}
