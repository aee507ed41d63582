// Teams and their people. Each team has its own runs, verdicts and saved queries.
import error
import json { Json }
import sql { Row }
import server/db { Page, Tx }
import server/http { Created, SignedIn }
import server/owned
import server/row
import server/row_ids { Id }
import server/verbs { Verbs }
import ./access { Member, Owner, Person, Role, Teams }

pub fn add_routes(edit router: http.Router<Text>) {
  router.change("POST /teams", add_team)
  router.read("GET /teams", list_teams)
  router.query("GET /teams/:team/members", list_people)
  router.change("POST /teams/:team/members", set_role, key: :ignored)
  router.change("DELETE /teams/:team/members/:id", remove_person)
}

type TeamName = Text where 1 <= it.char_count() <= 100

data NewTeam is Json { name: TeamName }
data Team is Json, Row { id: Id<Teams>, name: Text }

fn add_team(founder: SignedIn<Text>, edit tx: Tx, new: NewTeam) -> Created<Team> {
  teams = access.start_team(edit tx, founder)
  Created(row.required(tx.execute_one<Team>("""
    insert into {teams} (name, founder_id) values ({new.name}, {founder.id}) returning *
    """)))
}

fn list_teams(caller: SignedIn<Text>, paging: owned.Wanted<100>) -> Page<Team> {
  db.page<Team>(access.teams_of(caller), "name, id", paging.page())
}

fn list_people(member: Member, edit tx: Tx, paging: owned.Wanted<100>) -> Page<Person> {
  tx.page<Person>(access.people(member), "name, id", paging.page())
}

data NewRole is Json { name: Text, role: Role }

// Adds someone to the team, or changes their role if they're in it. That's safe to repeat.
fn set_role(owner: Owner, edit tx: Tx, new: NewRole) -> http.Response {
  id = access.account_named(edit tx, owner, new.name)
    else fail error.bad_request("no account has that name", code: "unknown_account")

  tx.execute("""
    insert into {access.editable_seats(owner)} (who, role) values ({id}, {new.role})
    on conflict (tenant, who) do update set role = excluded.role
    """)
  check_has_owner(edit tx, owner.member)
  http.json(200, json.encode(Person { id, name: new.name, role: new.role }))
}

fn remove_person(member: Member, edit tx: Tx, id: Str) {
  person = error.found(tx.find<Person>(access.people(member), id))
  access.remove_person(edit tx, member, person.id)
  check_has_owner(edit tx, member)
}

// Without an owner, nobody could ever revoke a key or remove a member.
fn check_has_owner(edit tx: Tx, member: Member) {
  if tx.one<Text>("select id from {access.people(member)} where role = 'owner' limit 1") is none {
    fail error.conflict("a team has to keep an owner", code: "last_owner")
  }
}
