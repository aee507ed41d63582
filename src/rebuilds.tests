// Uploads of a commit that their branch already has a run of.
import json
import keys { FakeKeys }
import random
import tasks
import server/scenarios { Reply }
import ./helpers { Desk, is_refused_for, lettered, new_desk, with_server }
import ./upload { Branch, Commit, Upload }

with scenarios
with Keys, KeyChecks = FakeKeys.with_keys([("DATABASE_URL", "".bytes)])

fn build(
  desk: Desk,
  commit: Commit,
  letters: Str,
  branch: Branch = "main",
  is_partial: Bool = false,
) -> Reply {
  sent = Upload { commit, branch, is_partial, files: lettered(letters) }
  desk.owner.post("{desk.path}/runs", json.encode(sent))
}

fn run_count(desk: Desk) -> Int { desk.owner.get("{desk.path}/runs").int_at("items.size") }

test "an older commit's rebuild is refused, so the next commit has the verdicts on newer files" {
  with_server(() => {
    desk = new_desk()
    desk.mark_at(build(desk, "c1", "A").int_at("id"), "a.c", :equivalent)
    desk.mark_at(build(desk, "c2", "AB").int_at("id"), "b.c", :ignored)
    for is_partial in [false, true] {
      expect is_refused_for(
        build(desk, "c1", "A", is_partial: is_partial),
        "older_commit",
        "run 1 ",
      )
    }

    expect run_count(desk) == 2
    expect build(desk, "c2", "AB").int_at("id") == 3
    expect build(desk, "c1", "A", "old").status() == 201
    expect desk.summary(build(desk, "c3", "AB").int_at("id")) == "a.c equivalent, b.c ignored"
    expect is_refused_for(build(desk, "c2", "AB"), "older_commit", "run 3 ")

    expect desk.owner.delete("{desk.path}/runs/1").status() == 204
    expect build(desk, "c1", "A").status() == 201
  })
}

test "a repeat of an older commit's upload gets its first reply" {
  with_server(() => {
    desk = new_desk()
    keyed = Desk { ..desk, owner: desk.owner.with_header("idempotency-key", "build 7") }
    first = build(keyed, "c1", "A")
    _ = build(desk, "c2", "AB")
    again = build(keyed, "c1", "A")
    expect (again.status(), copy again.body) == (201, copy first.body) and run_count(desk) == 2
  })
}

test "a rebuild that arrives with the next commit is stored before it, or not at all" {
  set_time_limit(120s)
  with_server(() => {
    (desk, builds) = (new_desk(), [("c1", "A"), ("c2", "AB"), ("c1", "A")])
    _ = build(desk, "c1", "A")
    statuses = simulate(
      only: [],
      () => tasks.map_index(3, i => build(desk, builds[i].0, builds[i].1).status()),
    )
    expect statuses[1] == 201 and run_count(desk) == 1 + statuses.count(status => status == 201)
    expect desk.owner.get("{desk.path}/runs").text_at("items.0.commit") == "c2"
  })
}

data Built { id: Int, branch: Text, commit: Text }

// Each commit is named for the files that it has.
const commits: List<Commit> = ["A", "AB", "ABC", "BC"]

test "whatever is built or deleted, building a commit again never costs its branch a verdict" {
  set_time_limit(120s)
  var rng = random.new(each(0..2))
  with_server(() => {
    (desk, other) = (new_desk("ann"), new_desk("bo"))
    for commit in commits { _ = build(other, commit, commit) }

    var kept = List<Built>(), refusals = 0
    for _ in 0..60 {
      if not kept.is_empty() and rng.below(3) == 0 {
        id = kept.remove(rng.below(kept.size)).id
        expect desk.owner.delete("{desk.path}/runs/{id}?force=true").status() == 204
        continue
      }

      (branch, commit) = (["main", "pr"][rng.below(2)], commits[rng.below(commits.size)])
      earlier = kept.filter(run => run.branch == branch)
      same = earlier.last_where(run => run.commit == commit)
      before = kept.map(run => desk.mutants(run.id))
      reply = build(desk, commit, commit, branch, same is not none and rng.below(2) == 0)
      if reply.status() == 201 { kept.push(Built { id: reply.int_at("id"), branch, commit }) }
      latest = kept.last_where(run => run.branch == branch) else panic("a first build was refused")
      if same is none {
        desk.mark_at(latest.id, "{commit.last_bytes(1).lower_ascii()}.c", :ignored)
      } else {
        expect desk.summary(latest.id) == desk.summary(earlier[earlier.size - 1].id)
      }

      if same is some(run) and earlier.last()?.commit != commit {
        expect is_refused_for(reply, "older_commit", "run {run.id} ")
        expect run_count(desk) == before.size and kept.map(each => desk.mutants(each.id)) == before
        refusals += 1
      } else {
        expect reply.status() == 201
      }
    }

    expect refusals > 0
  })
}

test "a commit is compared exactly, and a refused rebuild uses up no ids" {
  with_server(() => {
    desk = new_desk()
    desk.mark_at(build(desk, "c1", "A").int_at("id"), "a.c", :equivalent)
    _ = build(desk, "c2", "A")
    expect build(desk, "c1", "A").status() == 409
    expect build(desk, "C1", "A").int_at("id") == 3 and desk.mutants(3)[0].id == 3
  })
}
