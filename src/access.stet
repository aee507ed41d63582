// Who is calling, and which rows they may reach. A statement takes each table from one of these
// functions, and the library adds the team's condition, so a handler can't forget it.
import error
import json { Json }
import sql { Row }
import server/api_keys_sql
import server/auth
import server/db { Tx }
import server/http { SignedIn }
import server/members_sql
import server/owned
import server/row
import server/row_ids
import server/tables { Admits, OfTenant }
import server/verbs

// ## Callers
// Each is admitted to the team in the path, which a stranger can't tell from one that doesn't
// exist. In a write, that also locks the team until the commit.

pub type Role = reviewer | owner
pub Role is Json
pub Role is Row

// A build machine's key has a seat in its team too. These are in order of rank.
type SeatRole = builder | reviewer | owner
SeatRole is Row

data Seat is Row { role: SeatRole }
pub type Seats = tables.Seats<Seat>

data InTeam { team: Text }

// Fails with 404 if they have none. Claims can name this, but not the library's function.
fn find_seat(edit tx: Tx, who: auth.Owner, team_id: Str) -> (owned.Tenant, Seat) {
  Seats.admit_in(edit tx, who, team_id)
}

// A person in the team, in either role.
pub check Member { team: owned.Tenant, me: auth.Owner, role: Role }

pub Member is verbs.Caller<Text> {
  checks = ["member"]
  fn admit(take by: SignedIn<Text>, given: InTeam, edit tx: Tx) -> Member {
    // **A member has a seat in the team that they named.** It isn't a key's, and has their role.
    claim if succeeds {
      result.me.id == by.owner().id and any find_seat(_, who, id) returned (team, seat) {
        who.id == result.me.id
          and id == given.team
          and identical(team, result.team)
          and seat.role is not :builder
          and (result.role is :owner) == (seat.role is :owner)
      }
    }

    (team, seat) = find_seat(edit tx, by.owner(), given.team)
    role: Role = match seat.role {
      :builder => fail error.forbidden("a key can only upload runs")
      :reviewer => :reviewer
      :owner => :owner
    }

    Member { team, me: by.owner(), role }
  }
}

// A person in the team, or one of its keys.
pub check Uploader { team: owned.Tenant }

pub Uploader is verbs.Caller<Text> {
  checks = ["member or key"]
  fn admit(take by: SignedIn<Text>, given: InTeam, edit tx: Tx) -> Uploader {
    claim if succeeds {
      any find_seat(_, who, id) returned (team, _) {
        who.id == by.owner().id and id == given.team and identical(team, result.team)
      }
    }

    Uploader { team: find_seat(edit tx, by.owner(), given.team).0 }
  }
}

pub check Owner { pub readonly member: Member, pub readonly session: SignedIn<Text> }

pub Owner is verbs.Caller<Text> {
  checks = ["member", "owner"]
  fn admit(take by: SignedIn<Text>, given: InTeam, edit tx: Tx) -> Owner {
    claim if succeeds {
      result.member.role is :owner
        and any Member.admit(who, asked, _) returned admitted {
          who.id == (old by).id and asked.team == given.team and identical(admitted, result.member)
        }
    }

    member = Member.admit(copy by, given, edit tx)
    if member.role is not :owner { fail error.forbidden("only the team's owners may do that") }
    Owner { member, session: by }
  }
}

// ## Teams and their people
pub type Teams {}

Teams is tables.OfTenant {
  name = "team"
  tenant_column = "id"
}

pub Teams is row_ids.Table {
  fn column() -> row_ids.Column { Teams.whole().ids_in("id") }
}

const max_started_teams = 100

// Starts a team that the caller owns, and returns where its row goes. Anyone can make them the
// owner of other teams, so those don't count toward their limit.
pub fn start_team(edit tx: Tx, founder: SignedIn<Text>) -> sql.Writable<Teams> {
  tx.lock(founder.owner())
  started = teams_of(founder).where("founder_id = {founder.id}")
  if row.required(tx.one<Int>("select count(*) from {started}")) >= max_started_teams {
    fail error.conflict("you've already started {max_started_teams} teams", code: "too_many_teams")
  }

  Teams.writable(owned.create_tenant(edit tx, founder.owner(), Role.owner.name))
}

pub fn teams_of(caller: SignedIn<Text>) -> sql.Rows<Teams> {
  Teams.readable_in(Seats.tenants_of(caller.owner()))
}

pub data Person is Json, Row { id: Text, name: Text, role: Role }

pub fn people(member: Member) -> sql.Rows<Person> {
  """
    select person.id, person.name, seat.role
    from {Seats.readable(member.team)} seat
    join {members_sql.member_names()} person on person.id = seat.who
    """
}

pub fn myself(member: Member) -> sql.Rows<Person> { people(member).where("id = {member.me.id}") }

// An owner can add anyone whose name they know.
pub fn account_named(edit tx: Tx, _owner: Owner, name: Str) -> Text? {
  tx.one<Text>("select id from {members_sql.member_names()} person where name = {name}")
}

pub fn editable_seats(owner: Owner) -> sql.Writable<Seats> { Seats.writable(owner.member.team) }

// An owner can remove anyone, and a reviewer only themselves. The queries that they shared stay.
pub fn remove_person(edit tx: Tx, member: Member, id: Str) {
  if member.role is not :owner and id != member.me.id {
    fail error.forbidden("only the team's owners may remove someone else")
  }

  tx.execute(
    "delete from {Queries.by_anyone(member.team)} where author_id = {id} and not is_shared"
  )
  tx.must_change("delete from {Seats.writable(member.team)} where who = {id}")
}

// ## Build machines' keys
pub fn key_rights(owner: Owner) -> api_keys_sql.Rights {
  lowest_first = [SeatRole.builder.name, SeatRole.reviewer.name, SeatRole.owner.name]
  api_keys_sql.tenant_key_rights(owner.member.team, SeatRole.builder.name, lowest_first)
}

pub fn list_keys(owner: Owner, wanted: db.PageRequest) -> db.Page<api_keys_sql.Key> {
  api_keys_sql.list(owner.member.team, wanted, members_sql.account_of)
}

pub fn revoke_key(edit tx: Tx, owner: Owner, id: Str) {
  api_keys_sql.revoke(edit tx, owner.member.team, id)
}

// ## Runs and their mutants
pub type Runs {}

Runs is tables.OfTenant {
  name = "run"
  tenant_column = "team_id"
}

pub type Mutants {}

Mutants is tables.OfTenant {
  name = "mutant"
  fixed = ["run_id", "identity"]
  tenant_column = "team_id"
}

pub type Marks {}

Marks is tables.OfTenant {
  name = "mark"
  tenant_column = "team_id"
}

pub fn runs(member: Member) -> sql.Rows<Runs> { Runs.readable(member.team) }
pub fn mutants(member: Member) -> sql.Rows<Mutants> { Mutants.readable(member.team) }
pub fn marks(member: Member) -> sql.Rows<Marks> { Marks.readable(member.team) }

pub fn editable_mutants(member: Member) -> sql.Writable<Mutants> { Mutants.writable(member.team) }
pub fn editable_marks(member: Member) -> sql.Writable<Marks> { Marks.writable(member.team) }

pub fn team_for_upload(by: Uploader) -> sql.Writable<Teams> { Teams.writable(by.team) }
pub fn runs_for_upload(by: Uploader) -> sql.Writable<Runs> { Runs.writable(by.team) }
pub fn mutants_for_upload(by: Uploader) -> sql.Writable<Mutants> { Mutants.writable(by.team) }

pub fn delete_run(edit tx: Tx, owner: Owner, id: Int) {
  tx.must_change("delete from {Runs.writable(owner.member.team)} where id = {id}")
}

// ## Saved queries
pub type Queries {}

Queries is tables.OfAuthor {
  name = "saved_query"
  tenant_column = "team_id"
  author_column = "author_id"
}

pub Queries is row_ids.Table {
  Key = Int
  fn column() -> row_ids.Column { Queries.whole().ids_in("id") }
}

pub fn visible_queries(member: Member) -> sql.Rows<Queries> {
  Queries.readable(member.team).where("is_shared or author_id = {member.me.id}")
}

pub fn own_queries(member: Member) -> sql.Writable<Queries> { Queries.mine(member.team, member.me) }

// An owner can delete anyone's shared query, since its author may have left.
pub fn delete_query(edit tx: Tx, member: Member, id: Int) {
  deleted = if member.role is :owner {
    tx.execute_and_count("""
      delete from {Queries.by_anyone(member.team)}
      where id = {id} and (is_shared or author_id = {member.me.id})
      """)
  } else {
    tx.execute_and_count("delete from {own_queries(member)} where id = {id}")
  }

  if deleted == 0 {
    fail error.forbidden("only its author or an owner may delete a query")
  }
}
