// A stored mutant, as reviewers see it.
import json { Json }
import sql { Row }
import ./access { Member }
import ./upload { Outcome }

pub type Verdict = untriaged | equivalent | ignored | needs_test
pub Verdict is Json
pub Verdict is Row

pub const max_note_bytes = 2_000

pub data Mutant {
  id: Int,
  run_id: Int,
  identity: Text,
  file: Text,
  line: Int,
  operator: Text,
  original: Text,
  replacement: Text,
  outcome: Outcome,
  verdict: Verdict,
  note: Text,
  reviewer: Text?,
  marked_at: Moment?,
  is_copy: Bool,
}

pub Mutant is Json { writes_null = true }
pub Mutant is Row

// "C" sorts text by its bytes, as memory does, whatever the database's own language is. The limit
// makes Postgres look each mark up. In a plain join, it reads all of a team's marks for each mutant
// if its statistics are older than the team or the run.
pub fn of_team(member: Member) -> sql.Rows<Mutant> {
  """
    select mutant.id, run_id, identity, line, outcome, marked_at, is_copy,
      file collate "C" as file,
      operator collate "C" as operator,
      original collate "C" as original,
      replacement collate "C" as replacement,
      coalesce(verdict, 'untriaged') as verdict,
      coalesce(note, '') collate "C" as note,
      reviewer collate "C" as reviewer
    from {access.mutants(member)} left join lateral (
      select * from {access.marks(member)} where mark.id = mutant.mark_id limit 1
    ) mark on true
    """
}

pub fn of_run(member: Member, run_id: Int) -> sql.Rows<Mutant> {
  of_team(member).where("run_id = {run_id}")
}
