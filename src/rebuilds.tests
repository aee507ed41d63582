// Uploads of a commit that their branch already has a run of.
import json
import keys { FakeKeys }
import server/scenarios { Reply }
import ./helpers { Desk, lettered, new_desk, with_server }
import ./upload { Branch, Commit, Upload }

with scenarios
with Keys, KeyChecks = FakeKeys.with_keys([("DATABASE_URL", "".bytes)])

fn build(
  desk: Desk,
  commit: Commit,
  letters: Str,
  branch: Branch = "main",
  is_partial: Bool = false,
) -> Reply {
  sent = Upload { commit, branch, is_partial, files: lettered(letters) }
  desk.owner.post("{desk.path}/runs", json.encode(sent))
}

fn is_refused_for(reply: Reply, run: Int) -> Bool {
  reply.status() == 409
    and reply.text_at("code") == "older_commit"
    and reply.text_at("error").contains("run {run} ")
}

fn run_count(desk: Desk) -> Int { desk.owner.get("{desk.path}/runs").int_at("items.size") }

test "an older commit's rebuild is refused, so the next commit has the verdicts on newer files" {
  with_server(() => {
    desk = new_desk()
    desk.mark_file(build(desk, "c1", "A").int_at("id"), "A", :equivalent)
    desk.mark_file(build(desk, "c2", "AB").int_at("id"), "B", :ignored)
    for is_partial in [false, true] {
      expect is_refused_for(build(desk, "c1", "A", is_partial: is_partial), 1)
    }

    expect run_count(desk) == 2
    expect build(desk, "c2", "AB").int_at("id") == 3
    expect build(desk, "c1", "A", "old").status() == 201
    expect desk.summary(build(desk, "c3", "AB").int_at("id")) == "A equivalent, B ignored"
    expect is_refused_for(build(desk, "c2", "AB"), 3)

    expect desk.owner.delete("{desk.path}/runs/1").status() == 204
    expect build(desk, "c1", "A").status() == 201
  })
}

test "a repeat of an older commit's upload gets its first reply" {
  with_server(() => {
    desk = new_desk()
    keyed = Desk { ..desk, owner: desk.owner.with_header("idempotency-key", "build 7") }
    first = build(keyed, "c1", "A")
    _ = build(desk, "c2", "AB")
    again = build(keyed, "c1", "A")
    expect (again.status(), copy again.body) == (201, copy first.body) and run_count(desk) == 2
  })
}
