// The tables.
import server/api_keys_sql
import server/db
import server/idempotency_sql
import server/members_sql
import server/owned
import server/session_sql

pub type Migrations {}

// At startup the server runs any of these that it hasn't run before. To change a table, add a step
// at the end, and never edit one that has run.
pub Migrations is db.Schema {
  steps = [
    db.app_id("34b8f698f400366a"),
    idempotency_sql.create_table,
    members_sql.create_table,
    session_sql.create_table,
    owned.create_memberships_table,
    db.step("create_team", "create table team (id text primary key, name text not null)"),
    db.step(
      "create_run_and_mutant",
      """
        create table run (
          id bigserial primary key,
          team_id text not null references team,
          commit text not null,
          uploaded_at timestamptz not null default now(),
          mutants int not null,
          survivors int not null,
          unique (team_id, id));
        create table mutant (
          id bigserial primary key,
          team_id text not null,
          run_id bigint not null,
          identity text collate "C" not null,
          file text not null,
          line int not null,
          operator text not null,
          original text not null,
          replacement text not null,
          outcome text not null,
          foreign key (team_id, run_id) references run (team_id, id) on delete cascade,
          constraint identity_once_in_a_run unique (team_id, identity, run_id));
        create index mutant_by_run on mutant (team_id, run_id, id)
        """,
    ),
    api_keys_sql.create_table,
    api_keys_sql.membership_foreign_key,
    db.step(
      "create_mark",
      """
        create table mark (
          id bigserial primary key,
          team_id text not null references team,
          verdict text not null,
          note text not null,
          reviewer text not null,
          marked_at timestamptz not null default now(),
          unique (team_id, id));
        alter table mutant
          add column first_run_id bigint not null,
          add column mark_id bigint,
          add foreign key (team_id, mark_id) references mark (team_id, id);
        create unique index mark_once_in_a_run on mutant (team_id, mark_id, run_id)
          where mark_id is not null
        """,
    ),
    db.step(
      "create_saved_query",
      """
        create table saved_query (
          id bigserial primary key,
          team_id text not null references team,
          author_id text not null,
          name text not null,
          filter text not null,
          sort text not null,
          is_shared boolean not null);
        create index saved_query_by_team on saved_query (team_id, id)
        """,
    ),
    db.step(
      "add_query_created_at",
      """
        alter table saved_query add column created_at timestamptz not null default now();
        create index saved_query_by_age on saved_query (team_id, created_at, id);
        drop index saved_query_by_team
        """,
    ).ignorable(),

    // Each team numbers its own runs and mutants. An older build would give out ids from the series
    // that all teams shared, and so put a team's runs out of order.
    db.step(
      "key_run_by_team",
      """
        alter table run
          alter column id drop default,
          drop constraint run_pkey,
          add primary key (team_id, id)
        """,
    ).block_rollback(),
    db.step(
      "index_mutant_by_team",
      "create unique index concurrently if not exists mutant_by_team on mutant (team_id, id)",
    ),
    db.step(
      "key_mutant_by_team",
      """
        alter table mutant
          alter column id drop default,
          drop constraint mutant_pkey,
          add primary key using index mutant_by_team
        """,
    ),

    // A team that's already here goes on from those series, so a deleted row's id isn't used again.
    db.step(
      "add_team_last_ids",
      """
        alter table team
          add column last_run_id bigint not null default 0,
          add column last_mutant_id bigint not null default 0;
        update team set
          last_run_id = (select last_value from run_id_seq),
          last_mutant_id = (select last_value from mutant_id_seq)
        """,
    ),

    // It's null for the teams that are already here, which count toward nobody's limit.
    db.step("add_team_founder", "alter table team add column founder_id text").ignorable(),

    // Older builds let a trail go on when the number of its twins changed. This starts a new one
    // there, so that a late verdict stops, and leaves every verdict as it is. If a group has its
    // old size but a newer trail, it shrank in a run that's been deleted.
    db.step(
      "split_trails_where_twins_changed",
      """
        with twins as (
          select team_id, id, run_id, fingerprint,
            array[count(*) over in_run, max(first_run_id) over in_run] as shape
          from mutant, split_part(identity, '-', 1) as fingerprint
          window in_run as (partition by team_id, fingerprint, run_id)
        ), compared as (
          select *, shape <> lag(shape) over history as is_changed
          from twins window history as (partition by team_id, fingerprint order by run_id)
        ), latest_change as (
          select team_id, id, max(run_id) filter (where is_changed) over history as run_id
          from compared window history as (partition by team_id, fingerprint order by run_id)
        )
        update mutant set first_run_id = latest_change.run_id from latest_change
        where mutant.team_id = latest_change.team_id and mutant.id = latest_change.id
          and first_run_id < latest_change.run_id
        """,
    ).ignorable(),

    // Older builds let a trail go on past a verdict, and stopped a late one where the mark changed.
    // This starts a new trail at each such change, and leaves every verdict as it is.
    db.step(
      "split_trails_at_verdicts",
      """
        with marked as (
          select team_id, id,
            min(run_id) over (partition by team_id, mark_id, identity, first_run_id) as since
          from mutant where mark_id is not null
        )
        update mutant set first_run_id = since from marked
        where mutant.team_id = marked.team_id and mutant.id = marked.id and first_run_id < since
        """,
    ).block_rollback(),

    // An older build would take all branches for one.
    db.step("add_run_branch", "alter table run add column branch text not null default 'main'")
      .block_rollback(),
    db.step("add_run_from_branch", "alter table run add column from_branch text"),

    // This may name a run that's been deleted, whose id is never used again.
    db.step("add_mutant_from_run", "alter table mutant add column from_run_id bigint"),
    db.step(
      "add_run_is_partial",
      "alter table run add column is_partial boolean not null default false",
    ),
    db.step(
      "add_mutant_is_copy",
      "alter table mutant add column is_copy boolean not null default false",
    ),

    // These are null unless a file has moved. An older build would lose a trail at a move.
    db.step(
      "add_mutant_linked_identities",
      """
        alter table mutant
          add column first_identity text collate "C",
          add column from_identity text collate "C"
        """,
    ).block_rollback(),
    db.step(
      "index_mutant_by_first_identity",
      """
        create index concurrently if not exists mutant_by_first_identity
          on mutant (team_id, first_identity, run_id) where first_identity is not null
        """,
    ),
    db.step(
      "index_mutant_by_from_identity",
      """
        create index concurrently if not exists mutant_by_from_identity
          on mutant (team_id, from_identity, run_id) where from_identity is not null
        """,
    ),

    // Many trails can begin with one identity, if many files have been moved from one path.
    db.step(
      "index_mutant_by_moved_trail",
      """
        create index concurrently if not exists mutant_by_moved_trail
          on mutant (team_id, first_identity, first_run_id, run_id) where first_identity is not null
        """,
    ),
    db.step(
      "drop_mutant_by_first_identity",
      "drop index concurrently if exists mutant_by_first_identity",
    ),
  ]
}
