// Uploads that list some of the files, and the copies that stand in for the rest.
import keys { FakeKeys }
import tasks
import server/scenarios
import ./helpers {
  Desk, change_database, desk_with_a_and_b, file_of, lettered, new_desk, query_of, with_server,
}
import ./mutants { Mutant }
import ./upload

with scenarios
with Keys, KeyChecks = FakeKeys.with_keys([("DATABASE_URL", "".bytes)])

fn copied(desk: Desk, run: Int) -> List<Bool> { desk.mutants(run).map(mutant => mutant.is_copy) }

test "a pull request of partial runs, from its first upload to its merge" {
  with_server(() => {
    desk = desk_with_a_and_b()
    expect desk.upload_to("pr", lettered("C"), is_partial: true) == 2
    listed = desk.owner.get("{desk.path}/runs")
    expect ["is_partial", "mutants", "survivors"].map(field => listed.json_at("items.0.{field}"))
      == ["true", "3", "3"]
    expect desk.summary(2) == "a.c equivalent, b.c untriaged, c.c untriaged"
    expect copied(desk, 2) == [true, true, false]

    _ = desk.upload_to("pr", [file_of([], "b.c")], is_partial: true)
    expect desk.summary(3) == "a.c equivalent, c.c untriaged" and copied(desk, 3) == [true, true]

    desk.mark_at(1, "a.c", :ignored)
    desk.mark_at(3, "c.c", :needs_test)
    _ = desk.upload_to("main", [], from: "pr", is_partial: true)
    expect desk.summary(4) == "a.c ignored, b.c untriaged"

    _ = desk.upload_to("main", lettered("C"), from: "pr", is_partial: true)
    expect desk.summary(5) == "a.c ignored, b.c untriaged, c.c needs_test"
    expect copied(desk, 5) == [true, true, false]
    expect copied(desk, desk.upload(lettered("ABC"))) == [false, false, false]
  })
}

test "a partial run copies from its only parent, and with none it has just what it sent" {
  with_server(() => {
    desk = new_desk()
    expect desk.summary(desk.upload_to("pr", lettered("A"), is_partial: true)) == "a.c untriaged"
    expect desk.summary(desk.upload_to("main", lettered("B"), from: "pr", is_partial: true))
      == "a.c untriaged, b.c untriaged"
    expect desk.summary(desk.upload_to("new", lettered("C"), from: "nowhere", is_partial: true))
      == "c.c untriaged"

    // Its own parent is empty, but is still the one to copy from.
    _ = desk.upload_to("new", [])
    expect desk.summary(desk.upload_to("new", [], from: "main", is_partial: true)) == ""
  })
}

// The paths sort differently by bytes than in English.
test "copies are as their originals were, and take their places among the files that were sent" {
  with_server(() => {
    desk = new_desk()
    change_database(`alter table mutant alter column file type text collate "en-US-x-icu"`)
    lines: List<Text> = ["a < b < c", "", "d < e // killed"]
    var files = ["B.c", "Z.c", "a.c", "a.c.h", "z.c", "é.c"].map(path => file_of(lines, path))
    files[2].mutants[1] = upload.Reported {
      line: 2,
      operator: "negate",
      original: "x  y",
      replacement: "",
      outcome: :no_coverage,
    }

    whole = desk.mutants(desk.upload(files))
    _ = desk.upload_to("main", [copy files[4], copy files[1], copy files[3]], is_partial: true)
    expect desk.mutants(2) == whole.map(mutant => Mutant {
      ..mutant,
      id: mutant.id + 18,
      run_id: 2,
      is_copy: ["B.c", "a.c", "é.c"].has(mutant.file),
    })

    expect desk.owner.get("{desk.path}/runs").int_at("items.0.survivors") == 12
    expect desk.mutants(desk.upload(files))[0].id == 37
  })
}

test "copies outlast their originals, and never come from another team" {
  with_server(() => {
    (desk, other) = (desk_with_a_and_b(), new_desk("bo"))
    _ = other.upload(lettered("XYZ"))
    pr = desk.upload_to("pr", [], is_partial: true)
    expect desk.owner.delete("{desk.path}/runs/1").status() == 204
    expect desk.summary(pr) == "a.c equivalent, b.c untriaged"
    expect other.summary(other.upload_to("pr", [], is_partial: true))
      == "x.c untriaged, y.c untriaged, z.c untriaged"
  })
}

test "partial uploads that arrive together don't lose each other's files" {
  set_time_limit(120s)
  with_server(() => {
    (desk, files) = (desk_with_a_and_b(), lettered("CDE"))
    _ = simulate(
      only: [],
      () => tasks.map_index(3, i => desk.upload_to("pr", files[i..i + 1], is_partial: true)),
    )
    expect desk.summary(4)
      == "a.c equivalent, b.c untriaged, c.c untriaged, d.c untriaged, e.c untriaged"
  })
}

// README.md warns of this.
test "a new branch only starts from a trunk that isn't main if it names it" {
  with_server(() => {
    desk = new_desk()
    desk.mark_at(desk.upload_to("master", lettered("A")), "a.c", :equivalent)
    expect desk.summary(desk.upload_to("one", lettered("B"), is_partial: true)) == "b.c untriaged"

    two = desk.upload_to("two", lettered("B"), from: "master", is_partial: true)
    expect desk.summary(two) == "a.c equivalent, b.c untriaged"
    expect copied(desk, two) == [true, false]
    expect desk.owner.get("{desk.save_query(desk.owner, query_of(""))}/results").status() == 404
  })
}
