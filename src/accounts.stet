// Accounts and sessions. An account by itself reaches no team's data.
import json { Json }
import server/account { Password }
import server/api_keys_sql
import server/auth
import server/http { Anyone, NoLimit, Request, SignedIn }
import server/members
import server/members_sql
import server/verbs { Verbs }

pub const accounts = members_sql.Accounts {}

// The library limits sign-ups and wrong passwords itself.
pub fn add_routes(edit router: http.Router<Text>) {
  router.with(members.slow, group => {
    group.write("POST /accounts", (_: Anyone<NoLimit>, request: Request) => {
      members.sign_up_by_name(request, accounts)
    })

    group.write("POST /login", (_: Anyone<NoLimit>, request: Request) => {
      members.log_in_by_name(request, accounts)
    })

    group.write("POST /password", change_password)
  })

  router.write("POST /logout", (caller: SignedIn<Text>, request: Request) => {
    members.log_out(request, caller, accounts)
  })
}

data NewPassword is Json { old_password: Password, new_password: Password }

// This ends all of the caller's sessions, and the reply has a new one.
fn change_password(caller: SignedIn<Text>, request: Request, form: NewPassword) -> http.Response {
  members.new_password(
    request,
    caller,
    form.old_password,
    form.new_password,
    accounts,
    (_, member) => { member.to_response() },
  )
}

// A bearer token is either a person's session or a build machine's key.
pub fn sign_in(request: http.SignInRequest) -> auth.SignIn<Text> {
  match members_sql.identify_caller(request, accounts) {
    :unknown | :bad | :expired => api_keys_sql.by_api_key(request.bearer(), members_sql.account_of)
    answer => answer
  }
}
