// Each of these plays a scene with a secret and without it, and fails if an outsider's replies
// differ by a byte. So it notices a count, an order, an id or a refusal that gives the secret away.
import keys { FakeKeys }
import server/scenarios { Reply }
import server/two_worlds
import ./helpers { Desk, file_of, new_desk, query_of, upload_of, with_server }
import ./mutants { Verdict }

with scenarios
with Keys, KeyChecks = FakeKeys.with_keys([("DATABASE_URL", "".bytes)])

test "nobody in the team can tell that someone has a private query" {
  set_time_limit(10m)
  two_worlds.run(with_server, worlds => {
    desk = new_desk()
    (bo, cy) = (desk.join("bo"), desk.join("cy"))
    _ = desk.upload([file_of(["a < b"])])
    _ = desk.save_query(cy, query_of("", is_shared: true, name: "Before"))
    _ = worlds.secretly(
      owner: bo,
      outsiders: [desk.owner, cy],
      () => bo.post("{desk.path}/queries", query_of("line > 0", name: "Hunch")),
    )
    _ = desk.save_query(cy, query_of("", name: "Hunch"))
    _ = desk.save_query(bo, query_of("", is_shared: true, name: "After"))
    worlds.also_get(["{desk.path}/queries?limit=1"])
  })
}

test "a query that's no longer shared can't be told from one that was deleted" {
  set_time_limit(10m)
  two_worlds.run(with_server, worlds => {
    desk = new_desk()
    bo = desk.join("bo")
    path = desk.save_query(bo, query_of("", is_shared: true))
    expect desk.owner.get(path).status() == 200
    _ = worlds.secretly_either(
      owner: bo,
      outsiders: [desk.owner],
      () => bo.put(path, query_of("line > 0", name: "Hunch")),
      () => bo.delete(path),
    )
  })
}

// Both teams have the same code, so their mutants have the same identity.
fn do_a_days_work(desk: Desk, verdict: Verdict) -> Reply {
  (machine, _) = desk.add_key()
  run = machine.post("{desk.path}/runs", upload_of([file_of(["a < b"])]))
  _ = desk.mark(desk.owner, desk.mutants(run.int_at("id"))[0], verdict)
  _ = desk.save_query(desk.owner, query_of("", is_shared: true))
  run
}

test "someone who has left for another team can't tell that we've done any work since" {
  set_time_limit(10m)
  two_worlds.run(with_server, worlds => {
    (desk, other) = (new_desk("ann"), new_desk("bo"))
    expect desk.set_role("bo", "owner").status() == 200
    expect desk.owner.delete(desk.member_path("bo")).status() == 204

    _ = worlds.secretly(
      owner: desk.owner,
      outsiders: [other.owner],
      () => do_a_days_work(desk, :equivalent),
    )
    _ = do_a_days_work(other, :needs_test)
  })
}
