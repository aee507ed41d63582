// Reviewers' saved queries. One is private to its author until they share it with the team.
import clock
import error
import json { Json }
import sql { Row }
import server/db { Page, Tx }
import server/http { Created }
import server/owned
import server/row
import server/row_ids { Id }
import server/verbs { Verbs }
import ./access { Member, Queries }
import ./mutants
import ./search { Search }

const max_queries_per_member = 1_000

// Ids are random, since a gap in a series would give away a private query. They fit in a double.
const id_limit = 1 << 53

pub fn add_routes(edit router: http.Router<Text>) {
  router.change("POST /teams/:team/queries", add_query)
  router.query("GET /teams/:team/queries", list_queries)
  router.query("GET /teams/:team/queries/:id", find_query)
  router.change("PUT /teams/:team/queries/:id", replace_query)
  router.change("DELETE /teams/:team/queries/:id", delete_query)
}

type QueryName = Text where 1 <= it.char_count() <= 100
type FilterText = Text where it.size <= 4_000
type SortText = Text where it.size <= 200

data Draft is Json {
  name: QueryName,
  filter: FilterText,
  sort: SortText = "",
  is_shared: Bool = false,
}

pub data SavedQuery is Json, Row {
  id: Id<Queries>,
  author_id: Text,
  name: Text,
  filter: Text,
  sort: Text,
  is_shared: Bool,
  created_at: Moment,
}

// A query that can't run is refused now, and not when a teammate opens it.
fn Draft.validate(self, member: Member) {
  wanted = Search.parse(@filter, @sort)
  wanted.check_words()
  _ = wanted.over(mutants.of_team(member))
}

fn add_query(member: Member, edit tx: Tx, new: Draft) -> Created<SavedQuery> {
  new.validate(member)
  mine = access.own_queries(member)
  if row.required(tx.one<Int>("select count(*) from {mine}")) >= max_queries_per_member {
    fail error.conflict(
      "you can save {max_queries_per_member} queries in a team",
      code: "too_many_queries",
    )
  }

  Created(row.required(tx.execute_one<SavedQuery>("""
    insert into {mine} (id, name, "filter", sort, is_shared)
    values ({clock.random_id(id_limit)}, {new.name}, {new.filter}, {new.sort}, {new.is_shared})
    returning *
    """)))
}

fn list_queries(member: Member, edit tx: Tx, paging: owned.Wanted<100>) -> Page<SavedQuery> {
  tx.page<SavedQuery>(access.visible_queries(member), "created_at, id", paging.page())
}

pub fn find_query(member: Member, edit tx: Tx, id: Int) -> SavedQuery {
  error.found(tx.find<SavedQuery>(access.visible_queries(member), id))
}

fn replace_query(member: Member, edit tx: Tx, id: Int, new: Draft) -> SavedQuery {
  // The 403 mustn't come first, or it would be the reply for a query that's hidden from the caller.
  claim before access.own_queries(_) { was_found(member, id) }

  _ = find_query(member, edit tx, id)
  new.validate(member)
  tx.execute_one<SavedQuery>("""
    update {access.own_queries(member)}
    set name = {new.name}, "filter" = {new.filter}, sort = {new.sort}, is_shared = {new.is_shared}
    where id = {id} returning *
    """)
    else fail error.forbidden("only its author may change a query")
}

fn delete_query(member: Member, edit tx: Tx, id: Int) {
  claim before access.delete_query(_, by, deleted) { was_found(by, deleted) }

  _ = find_query(member, edit tx, id)
  access.delete_query(edit tx, member, id)
}

spec fn was_found(member: Member, id: Int) -> Bool {
  any find_query(by, _, sought) returned _ { identical(by, member) and sought == id }
}
