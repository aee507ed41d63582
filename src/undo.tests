// Deleting a branch's latest run, which is how an upload is undone.
import keys { FakeKeys }
import tasks
import server/scenarios { Reply }
import ./helpers { Desk, desk_with_a, is_refused_for, lettered, new_desk, with_server }
import ./mutants { Verdict }

with scenarios
with Keys, KeyChecks = FakeKeys.with_keys([("DATABASE_URL", "".bytes)])

fn delete(desk: Desk, run: Int, query: Str = "") -> Reply {
  desk.owner.delete("{desk.path}/runs/{run}{query}")
}

test "a latest run with a verdict that no other run has is only deleted by force" {
  with_server(() => {
    desk = new_desk()
    desk.mark_at(desk.upload(lettered("A")), "a.c", :equivalent)
    desk.mark_at(desk.upload(lettered("AB")), "b.c", :ignored)
    before = desk.mutants(2)
    for query in ["", "?force=false"] {
      expect is_refused_for(delete(desk, 2, query), "would_lose_verdicts", " 1 ")
    }

    expect desk.join("bo").delete("{desk.path}/runs/2?force=true").status() == 403
    expect desk.mutants(2) == before

    for _ in 3..=4 { _ = desk.upload(lettered("AB")) }
    expect [4, 2].map(run => delete(desk, run).status()) == [204, 204]
    expect is_refused_for(delete(desk, 3), "would_lose_verdicts", " 1 ")
    expect [3, 3].map(run => delete(desk, run, "?force=true").status()) == [204, 404]
    expect desk.summary(1) == "a.c equivalent"
  })
}

test "a verdict that's given while its run is deleted is either kept or refused" {
  set_time_limit(120s)
  with_server(() => {
    desk = new_desk()
    (bo, mutant) = (desk.join("bo"), desk.mutants(desk.upload(lettered("A")))[0])
    statuses = simulate(only: [], () => tasks.map_index(2, i => match i {
      0 => desk.mark(bo, mutant, :ignored).status()
      else => delete(desk, 1).status()
    }))

    expect statuses == [404, 204] or (statuses == [200, 409] and desk.summary(1) == "a.c ignored")
  })
}

test "a verdict that's given again, even as untriaged, is one that no other run has" {
  with_server(() => {
    desk = desk_with_a()
    _ = desk.upload(lettered("A"))
    for verdict in [Verdict.equivalent, :untriaged] {
      desk.mark_at(2, "a.c", verdict)
      expect is_refused_for(delete(desk, 2), "would_lose_verdicts", " 1 ")
    }

    expect delete(desk, 2, "?force=maybe").status() == 400
    expect desk.summary(2) == "a.c untriaged"
  })
}
