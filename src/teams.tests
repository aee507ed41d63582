import keys { FakeKeys }
import tasks
import server/scenarios
import ./helpers { Desk, new_desk, sign_up, with_server }

with scenarios
with Keys, KeyChecks = FakeKeys.with_keys([("DATABASE_URL", "".bytes)])

test "a team is hidden from everyone but its members" {
  with_server(() => {
    (desk, bo) = (new_desk(), sign_up("bo"))
    expect bo.get("{desk.path}/members").status() == 404
    expect bo.get("/teams").int_at("items.size") == 0

    expect desk.set_role("bo", "reviewer").text_at("name") == "bo"
    expect bo.get("{desk.path}/members").text_at("items.1.role") == "reviewer"
    expect bo.get("/teams").text_at("items.0.name") == "ann's team"

    expect desk.owner.delete(desk.member_path("bo")).status() == 204
    expect bo.get("{desk.path}/members").status() == 404
    expect desk.set_role("nobody", "reviewer").status() == 400
  })
}

test "a reviewer can leave, but can't add, promote or remove anyone" {
  with_server(() => {
    desk = new_desk()
    bo = desk.join("bo")
    _ = desk.join("cy")
    expect bo.post("{desk.path}/members", `{"name":"bo","role":"owner"}`).status() == 403
    expect bo.delete(desk.member_path("cy")).status() == 403
    expect bo.delete(desk.member_path("bo")).status() == 204
  })
}

test "a team keeps an owner, even if two leave at once" {
  with_server(() => {
    desk = new_desk()
    expect desk.set_role("ann", "reviewer").status() == 409
    expect desk.owner.delete(desk.member_path("ann")).status() == 409

    owners = [copy desk.owner, desk.join("bo", "owner")]
    paths = [desk.member_path("ann"), desk.member_path("bo")]
    statuses = tasks.map_index(2, i => owners[i].delete(paths[i]).status())
    expect statuses.sorted() == [204, 409]
  })
}

test "someone who has started 100 teams can't start another" {
  with_server(() => {
    ann = sign_up("ann")
    for _ in 0..100 {
      expect ann.post("/teams", `{"name":"One more"}`).status() == 201
    }

    expect ann.post("/teams", `{"name":"One more"}`).status() == 409
  })
}

test "a stranger can't stop someone from starting a team by leaving them 100" {
  with_server(() => {
    (ann, eve) = (sign_up("ann"), sign_up("eve"))
    for _ in 0..100 {
      desk = Desk {
        owner: eve,
        path: "/teams/{eve.post("/teams", `{"name":"Junk"}`).text_at("id")}",
      }

      expect desk.set_role("ann", "owner").status() == 200
      expect eve.delete(desk.member_path("eve")).status() == 204
    }

    expect ann.post("/teams", `{"name":"Compiler"}`).status() == 201
  })
}

test "whatever teams someone is put in or given, they can start exactly 100 of their own" {
  role = each("reviewer", "owner")
  does_founder_leave = each(false, true)
  with_server(() => {
    theirs = new_desk("eve")
    ann = theirs.join("ann", role)
    if does_founder_leave {
      _ = theirs.join("bo", "owner")
      expect theirs.owner.delete(theirs.member_path("eve")).status() == 204
    }

    statuses = List.filled_by(101, _ => ann.post("/teams", `{"name":"One more"}`).status())
    expect statuses == List.filled(100, 201) + [409]
  })
}
