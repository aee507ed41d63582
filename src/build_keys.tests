import keys { FakeKeys }
import server/scenarios { anonymous }
import ./helpers { Desk, file_of, key_request, new_desk, upload_of, with_server }

with scenarios
with Keys, KeyChecks = FakeKeys.with_keys([("DATABASE_URL", "".bytes)])

fn a_run() -> Text { upload_of([file_of(["a < b"])]) }

test "a key uploads to its own team until it's revoked" {
  with_server(() => {
    (desk, other) = (new_desk("ann"), new_desk("bo"))
    (machine, key_path) = desk.add_key()
    expect machine.post("{desk.path}/runs", a_run()).status() == 201
    expect machine.post("{other.path}/runs", a_run()).status() == 404
    expect anonymous().post("{desk.path}/runs", a_run()).status() == 401

    expect desk.owner.get("{desk.path}/keys").text_at("items.0.label") == "ann's CI"
    expect desk.owner.delete(key_path).status() == 204
    expect machine.post("{desk.path}/runs", a_run()).status() == 401
  })
}

test "a key does nothing but upload, and isn't one of the team's people" {
  with_server(() => {
    desk = new_desk()
    (machine, _) = desk.add_key()
    expect machine.get("{desk.path}/runs").status() == 401
    expect machine.post("{desk.path}/keys", key_request("ann")).status() == 401
    expect machine.post("/teams", `{"name":"Robots"}`).status() == 401
    expect desk.owner.get("{desk.path}/members").int_at("items.size") == 1
  })
}

test "making a key takes an owner and their password" {
  with_server(() => {
    desk = new_desk()
    expect desk.join("bo").post("{desk.path}/keys", key_request("bo")).status() == 403
    expect desk.owner.post("{desk.path}/keys", key_request("bo")).status() == 403
    expect desk.owner.get("{desk.path}/keys").int_at("items.size") == 0
  })
}

test "a key outlasts the owner who made it" {
  with_server(() => {
    desk = new_desk()
    (machine, _) = desk.add_key()
    expect desk.join("bo", "owner").delete(desk.member_path("ann")).status() == 204
    expect machine.post("{desk.path}/runs", a_run()).status() == 201
  })
}

// These are the steps that README.md gives.
test "an owner can find and revoke the keys of someone who has left" {
  with_server(() => {
    desk = new_desk()
    (anns_machine, anns_key) = desk.add_key()
    bos = Desk { ..copy desk, owner: desk.join("bo", "owner") }
    (bos_machine, _) = bos.add_key()
    expect bos.owner.delete(desk.member_path("ann")).status() == 204

    (people, listed) = (bos.owner.get("{desk.path}/members"), bos.owner.get("{desk.path}/keys"))
    ids = List.filled_by(people.int_at("items.size"), at => people.text_at("items.{at}.id"))
    var left_behind = List<Text>()
    for at in 0..listed.int_at("items.size") {
      if ids.has(listed.text_at("items.{at}.creator")) { continue }
      left_behind.push("{desk.path}/keys/{listed.text_at("items.{at}.id")}")
    }

    expect left_behind == [anns_key]
    expect bos.owner.delete(left_behind[0]).status() == 204
    expect anns_machine.post("{desk.path}/runs", a_run()).status() == 401
    expect bos_machine.post("{desk.path}/runs", a_run()).status() == 201
  })
}
