// Helpers for the tests that run the real server, beside an empty database.
import json
import server/db { Schema }
import server/scenarios { Reply, TestClient, anonymous, as_user }
import server/test_db
import ./database
import ./main

pub fn with_server(scene: fn()) { test_db.run(main.main, database.Migrations.steps, scene) }

pub fn login_of(name: Str) -> Text {
  json.object().put("name", name).put("password", "{name}'s long password").finish()
}

pub fn sign_up(name: Str) -> TestClient {
  as_user(name).with_login(anonymous().post("/accounts", login_of(name)))
}

// A team, with the path that its routes begin with.
pub data Desk { owner: TestClient, path: Text }

pub fn new_desk(owner_name: Str = "ann") -> Desk {
  owner = sign_up(owner_name)
  team = owner.post("/teams", json.object().put("name", "{owner_name}'s team").finish())
  Desk { owner, path: "/teams/{team.text_at("id")}" }
}

pub fn Desk.set_role(self, name: Str, role: Str) -> Reply {
  @owner.post("{@path}/members", json.object().put("name", name).put("role", role).finish())
}

pub fn Desk.join(self, name: Str, role: Str = "reviewer") -> TestClient {
  person = sign_up(name)
  expect @set_role(name, role).status() == 204
  person
}

pub fn Desk.member_path(self, name: Str) -> Text {
  people = @owner.get("{@path}/members")
  for at in 0..people.int_at("items.size") {
    if people.text_at("items.{at}.name") == name {
      return "{@path}/members/{people.text_at("items.{at}.id")}"
    }
  }

  panic("they aren't in the team")
}
