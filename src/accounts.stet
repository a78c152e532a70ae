// Signing up, logging in and changing a password. An account can do nothing until someone gives it
// a part to play.
import error
import json { Json }
import server/account
import server/http { Anyone, NoLimit, Request, Response, SignedIn }
import server/members
import server/saved_state { Tx }
import server/verbs { Verbs }
import ./state { database, Person, Stamp }

pub fn add_routes(edit router: http.Router<Text>) {
  router.write("POST /logout", log_out)

  // These hash a password, so they get a longer time limit.
  router.with(members.slow, group => {
    group.write("POST /join", join)
    group.write("POST /login", log_in)
    group.write("POST /password", change_password)
  })
}

// server/members limits the rate of these two itself.
fn join(_: Anyone<NoLimit>, request: Request) -> Response {
  login = members.login_in(request, "name")
  members.sign_up_and_log_in(request, login, database, (saved_state.Draft { tx, .. }, member) => {
    // The library won't find an email address until it's confirmed, and this server sends no mail.
    findable = tx.members.by_name(member.name)
    error.check_field("name", findable, "can't be an email address").to_response()
  })
}

fn log_in(_: Anyone<NoLimit>, request: Request) -> Response {
  members.log_in_by_name(request, database)
}

fn log_out(caller: SignedIn<Text>, request: Request) -> Response {
  members.log_out(request, caller, database)
}

data NewPassword is Json { old_password: account.Password, new_password: account.Password }

// The library slows a guesser down. It ends the account's tokens in the change that saves the new
// password, and adds a new one to the response.
fn change_password(caller: SignedIn<Text>, request: Request, new: NewPassword) -> Response {
  members.new_password(
    request,
    caller,
    new.old_password,
    new.new_password,
    database,
    (_, member) => { member.to_response() },
  )
}

pub fn person_named(tx: Tx, name: Str) -> Person {
  member = tx.members.by_name(name)
    else fail error.new(404, "No account has that name.", code: "no_such_account")
  Person { id: member.id, name: member.name }
}

// Says that the caller did something just now.
pub fn stamp(tx: Tx) -> Stamp {
  member = tx.members.get(tx.user_id) else panic("an account is never removed")
  Stamp { by: Person { id: tx.user_id, name: member.name }, at: tx.now }
}
