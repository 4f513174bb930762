// Signing up, logging in and logging out.
import error
import settings
import server/account
import server/http { Anyone, NoLimit, Request, Response, SignedIn }
import server/members
import server/verbs { Verbs }
import ./invites { Door }
import ./lookalikes
import ./state { database }

pub fn add_routes(edit router: http.Router<Text>) {
  router.write("POST /logout", log_out)

  // These hash a password, so they get a longer time limit.
  router.with(members.slow, group => {
    group.write("POST /join", join)
    group.write("POST /login", log_in)
  })
}

// server/members limits the rate of sign-ups and logins itself.
fn join(_: Anyone<NoLimit>, request: Request) -> Response {
  claim before members.sign_up_and_log_in { Door.admits returned true }
  claim before members.sign_up_and_log_in(_, applicant, _, _) {
    not lookalikes.is_disguised(applicant.name)
  }

  claim never uses account.sign_up_with_rules except [members.sign_up_and_log_in]

  // This comes first, so that a stranger can't learn which names are taken.
  if not settings.Given<Door>.get().admits(invite_in(request)) {
    fail error.forbidden("signing up needs the right `invite`", code: "not_invited")
  }

  login = members.login_in(request, "name")
  if lookalikes.is_disguised(login.name) {
    fail error.bad_request("{lookalikes.rule}", code: "bad_name")
  }

  members.sign_up_and_log_in(request, login, database, (_, new) => new.to_member().to_response())
}

// One that can't be read as text counts as none.
fn invite_in(request: Request) -> Text? {
  account.text_if_sent(request, "invite") catch error.Error { status: 400, .. } { none }
}

fn log_in(_: Anyone<NoLimit>, request: Request) -> Response {
  members.log_in_by_name(request, database)
}

fn log_out(caller: SignedIn<Text>, request: Request) -> Response {
  members.log_out(request, caller, database)
}
