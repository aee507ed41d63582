"""Writes rows straight to the database, where thousands of requests would take minutes."""
from desk import sql


def add_verdicts(team, ids):
    """Gives each of a range of the team's mutants a verdict of its own, which is `ignored`."""
    first = sql(f"""with added as (
        insert into mark (team_id, verdict, note, reviewer)
        select '{team.id}', 'ignored', '', 'ann' from generate_series(1, {len(ids)}) returning id)
      select min(id) from added""")
    sql(f"""update mutant set mark_id = id - {ids[0]} + {first}
      where team_id = '{team.id}' and id between {ids[0]} and {ids[-1]}""")


def repeat_latest_run(team, last, run, mutant, only="true"):
    """Repeats the team's latest run up to run `last`, with those of its mutants that pass `only`.

    `run` and `mutant` have SQL for the columns that differ, in which `n` is the new run's id. Every other
    column is repeated as it is, so a new one needs no change here."""
    latest = int(sql(f"select last_run_id from team where id = '{team.id}'"))
    originals = f"run_id = {latest} and {only}"
    count = int(sql(f"select count(*) from mutant where team_id = '{team.id}' and {originals}"))

    def repeat(table, condition, changes):
        columns = sql(f"select column_name from information_schema.columns where table_name = '{table}'").split()
        values = {column: column for column in columns} | changes
        sql(f"""insert into {table} ({", ".join(values)}) select {", ".join(values.values())}
          from {table}, generate_series({latest + 1}, {last}) n where team_id = '{team.id}' and {condition}""")

    repeat("run", f"id = {latest}", {"id": "n", "mutants": str(count), "survivors": str(count), **run})
    repeat("mutant", originals, {"id": f"id + {count} * (n - {latest})", "run_id": "n", **mutant})
    sql(f"""update team set last_run_id = {last}, last_mutant_id = last_mutant_id + {count * (last - latest)}
      where id = '{team.id}'""")
