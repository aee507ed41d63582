// The keys that build machines upload runs with. A key belongs to its team, so a build goes on
// working after the owner who made its key has left.
import json { Json }
import server/account
import server/api_keys_sql
import server/auth
import server/db { Page, Tx }
import server/http
import server/members
import server/owned
import server/verbs { Verbs }
import ./access { Owner }
import ./accounts

pub fn add_routes(edit router: http.Router<Text>) {
  // A key is never stored, so a retry can't be sent the same one. It makes another.
  router.with(members.slow, group => {
    group.change_after("POST /teams/:team/keys", confirm_owner, add_key, key: :ignored)
  })

  router.read("GET /teams/:team/keys", list_keys)
  router.change("DELETE /teams/:team/keys/:id", revoke_key)
}

type Label = Text where 1 <= it.char_count() <= 100
data NewKey is Json { label: Label, password: account.Password }

// A key outlasts the session that makes it, so a stolen session mustn't be enough.
fn confirm_owner(
  owner: Owner,
  take _key: http.CallKey,
  request: http.Request,
  new: NewKey,
) -> Label {
  members.confirm_password(request, owner.session, new.password, accounts.accounts)
  new.label
}

fn add_key(owner: Owner, edit tx: Tx, label: Label) -> http.Response {
  token = auth.new_prefixed_token("key_")
  options = api_keys_sql.Options { sessions: accounts.accounts.sessions() }
  key = api_keys_sql.add(edit tx, owner.session, label, token, options, access.key_rights(owner))
  http.json(201, json.encode(key)).with_token("key", token)
}

fn list_keys(owner: Owner, paging: owned.Wanted<100>) -> Page<api_keys_sql.Key> {
  access.list_keys(owner, paging.page())
}

fn revoke_key(owner: Owner, edit tx: Tx, id: Str) { access.revoke_key(edit tx, owner, id) }
