// What Postgres is told when its statistics would mislead it. test/stale_statistics.py tries this.
import server/db { Tx }

// Postgres may expect a team that's newer than its statistics to have one row, and then read all of
// the team's mutants for each lookup. A plan that has to suit any team uses the indexes. This lasts
// until the transaction ends.
pub fn plan_for_any_team(edit tx: Tx) {
  tx.execute("set local plan_cache_mode = force_generic_plan")
}
