import keys { FakeKeys }
import server/scenarios { anonymous, as_user }
import ./helpers { login_of, sign_up, with_server }

with scenarios
with Keys, KeyChecks = FakeKeys.with_keys([("DATABASE_URL", "".bytes)])

test "a session lasts from logging in to logging out" {
  with_server(() => {
    _ = sign_up("ann")
    expect anonymous().post("/login", `{"name":"ann","password":"a wrong guess"}`).status() == 401

    ann = as_user("ann").with_login(anonymous().post("/login", login_of("ann")))
    expect ann.post("/teams", `{"name":"Compiler"}`).text_at("name") == "Compiler"
    expect ann.post("/logout", "").status() == 204
    expect ann.post("/teams", `{"name":"Linker"}`).status() == 401
  })
}

test "a new password takes the old one, and ends the old sessions" {
  with_server(() => {
    ann = sign_up("ann")
    wrong = `{"old_password":"a wrong guess","new_password":"a brand new secret"}`
    expect ann.post("/password", wrong).status() == 403

    changed = ann.post("/password", wrong.replace("a wrong guess", "ann's long password"))
    expect as_user("ann").with_login(changed).get("/teams").status() == 200
    expect ann.get("/teams").status() == 401
    expect anonymous().post("/login", login_of("ann")).status() == 401
  })
}
