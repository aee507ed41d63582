import keys { FakeKeys }
import server/scenarios { anonymous }
import ./helpers { file_of, key_request, new_desk, upload_of, with_server }

with scenarios
with Keys, KeyChecks = FakeKeys.with_keys([("DATABASE_URL", "".bytes)])

fn a_run() -> Text { upload_of([file_of(["a < b"])]) }

test "a key uploads to its own team until it's revoked" {
  with_server(() => {
    (desk, other) = (new_desk("ann"), new_desk("bo"))
    (machine, key_path) = desk.add_key()
    expect machine.post("{desk.path}/runs", a_run()).status() == 201
    expect machine.post("{other.path}/runs", a_run()).status() == 404
    expect anonymous().post("{desk.path}/runs", a_run()).status() == 401

    expect desk.owner.get("{desk.path}/keys").text_at("items.0.label") == "ann's CI"
    expect desk.owner.delete(key_path).status() == 204
    expect machine.post("{desk.path}/runs", a_run()).status() == 401
  })
}

test "a key does nothing but upload, and isn't one of the team's people" {
  with_server(() => {
    desk = new_desk()
    (machine, _) = desk.add_key()
    expect machine.get("{desk.path}/runs").status() == 401
    expect machine.post("{desk.path}/keys", key_request("ann")).status() == 401
    expect machine.post("/teams", `{"name":"Robots"}`).status() == 401
    expect desk.owner.get("{desk.path}/members").int_at("items.size") == 1
  })
}

test "making a key takes an owner and their password" {
  with_server(() => {
    desk = new_desk()
    expect desk.join("bo").post("{desk.path}/keys", key_request("bo")).status() == 403
    expect desk.owner.post("{desk.path}/keys", key_request("bo")).status() == 403
    expect desk.owner.get("{desk.path}/keys").int_at("items.size") == 0
  })
}

test "a key outlasts the owner who made it" {
  with_server(() => {
    desk = new_desk()
    (machine, _) = desk.add_key()
    expect desk.join("bo", "owner").delete(desk.member_path("ann")).status() == 204
    expect machine.post("{desk.path}/runs", a_run()).status() == 201
  })
}
