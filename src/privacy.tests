// Each of these plays a scene with a secret and without it, and fails if an outsider's replies
// differ by a byte. So it notices a count, an order, an id or a refusal that gives the secret away.
import keys { FakeKeys }
import server/scenarios
import server/two_worlds
import ./helpers { file_of, new_desk, query_of, with_server }

with scenarios
with Keys, KeyChecks = FakeKeys.with_keys([("DATABASE_URL", "".bytes)])

test "nobody in the team can tell that someone has a private query" {
  set_time_limit(5m)
  two_worlds.run(with_server, worlds => {
    desk = new_desk()
    (bo, cy) = (desk.join("bo"), desk.join("cy"))
    _ = desk.upload([file_of(["a < b"])])
    _ = desk.save_query(cy, query_of("", is_shared: true, name: "Before"))
    _ = worlds.secretly(
      owner: bo,
      outsiders: [desk.owner, cy],
      () => bo.post("{desk.path}/queries", query_of("line > 0", name: "Hunch")),
    )
    _ = desk.save_query(cy, query_of("", name: "Hunch"))
    _ = desk.save_query(bo, query_of("", is_shared: true, name: "After"))
    worlds.also_get(["{desk.path}/queries?limit=1"])
  })
}
