// A stored mutant, as reviewers see it.
import json { Json }
import sql { Row }
import server/row_ids { Id }
import ./access { Member, Mutants }
import ./upload { Outcome }

pub data Mutant {
  id: Id<Mutants>,
  run_id: Int,
  identity: Text,
  file: Text,
  line: Int,
  operator: Text,
  original: Text,
  replacement: Text,
  outcome: Outcome,
}

pub Mutant is Json { writes_null = true }
pub Mutant is Row

pub fn of_run(member: Member, run_id: Int) -> sql.Rows<Mutant> {
  "select * from {access.mutants(member)} where run_id = {run_id}"
}
