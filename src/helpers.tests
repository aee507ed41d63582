// Helpers for the tests that run the real server, beside an empty database.
import csv
import json { Json }
import random { Rng }
import sql
import server/db { Schema }
import server/scenarios { Reply, TestClient, anonymous, as_user }
import server/test_db
import ./database
import ./main
import ./mutants { Mutant, Verdict }
import ./upload { Branch, FilePath, OldPath, Outcome }

pub fn with_server(scene: fn()) { test_db.run(main.main, database.Migrations.steps, scene) }

fn password_of(name: Str) -> Text { "{name}'s long password" }

pub fn login_of(name: Str) -> Text {
  json.object().put("name", name).put("password", password_of(name)).finish()
}

pub fn sign_up(name: Str) -> TestClient {
  as_user(name).with_login(anonymous().post("/accounts", login_of(name)))
}

// A team, with the path that its routes begin with.
pub data Desk { owner: TestClient, path: Text }

pub fn new_desk(owner_name: Str = "ann") -> Desk {
  owner = sign_up(owner_name)
  team = owner.post("/teams", json.object().put("name", "{owner_name}'s team").finish())
  Desk { owner, path: "/teams/{team.text_at("id")}" }
}

pub fn Desk.set_role(self, name: Str, role: Str) -> Reply {
  @owner.post("{@path}/members", json.object().put("name", name).put("role", role).finish())
}

pub fn Desk.join(self, name: Str, role: Str = "reviewer") -> TestClient {
  person = sign_up(name)
  expect @set_role(name, role).status() == 200
  person
}

pub fn Desk.member_path(self, name: Str) -> Text {
  people = @owner.get("{@path}/members")
  for at in 0..people.int_at("items.size") {
    if people.text_at("items.{at}.name") == name {
      return "{@path}/members/{people.text_at("items.{at}.id")}"
    }
  }

  panic("they aren't in the team")
}

// Returns a file whose mutants are the `<` signs in its lines. They're killed if the line says so.
pub fn file_of(lines: [Text], path: FilePath = "a.c") -> upload.File {
  var mutants = List<upload.Reported>()
  for at, line in lines {
    for _ in 0..line.count("<") {
      outcome: upload.Outcome = if line.contains("killed") { :killed } else { :survived }
      mutants.push(upload.Reported {
        line: at + 1,
        operator: "boundary",
        original: "<",
        replacement: "<=",
        outcome,
      })
    }
  }

  upload.File { path, source: lines.join("\n"), mutants }
}

// One surviving mutant, and all of its surroundings. The tests call this source A, and it's at a.c
// unless they say otherwise. B is the same with another mutant, at b.c.
pub const block: List<Text> = ["p", "q", "a < b", "r", "s"]
pub const b_block: List<Text> = ["p", "q", "c < d", "r", "s"]

// Returns a.c with that many twins, on lines 3, 8 and so on.
pub fn blocks(count: Size) -> upload.File {
  file_of(List.filled(count, block).flat_map(lines => lines))
}

pub fn a_at(path: FilePath, old_path: OldPath? = none, times: Size = 1) -> upload.File {
  upload.File { ..blocks(times), path, old_path }
}

// Returns a file for each of the letters. Those after B differ from A only in their paths, such as
// c.c for C.
pub fn lettered(letters: Str) -> List<upload.File> {
  letters.lower_ascii().char_list().map(letter => {
    file_of(if letter == 'b' { b_block } else { block }, "{letter}.c")
  })
}

// A model knows a mutant by the block that it was made from, and never sees an identity.
pub data ModelMutant { path: Text, block_number: Int, twins_before: Int }

// A file has each block up to three times, in any order, with any other lines between them.
// Block 0 has two identical mutants on its line, and the others have one.
pub fn random_file(edit rng: Rng, path: FilePath) -> (List<ModelMutant>, upload.File) {
  var blocks: List<Int> = [0, 1, 1, 2, 2, 2], lines = List<Text>(), mutants = List<ModelMutant>()
  blocks.retain(_ => rng.below(8) > 0)
  rng.shuffle(edit blocks)
  for block_number in blocks {
    code = if block_number == 0 { "a < 0 < b" } else { "a < {block_number}" }
    lines.grow_by(rng.below(3), "filler {rng.below(3)}")
    lines.extend(["p", "q", " ".repeat(rng.below(3)) + code, "r", "s"])
    for _ in 0..code.count("<") {
      twins_before = mutants.count(other => other.block_number == block_number)
      mutants.push(ModelMutant { path, block_number, twins_before })
    }
  }

  var file = file_of(lines, path)
  for edit mutant in file.mutants { mutant.outcome = Outcome.all[rng.below(Outcome.all.size)] }

  (mutants, file)
}

// What a build that knows nothing of branches sends.
data PlainUpload is Json { commit: Text, files: List<upload.File> }

pub fn upload_of(files: [upload.File], commit: upload.Commit = "c0ffee") -> Text {
  json.encode(PlainUpload { commit, files })
}

// Returns the new run's id.
pub fn Desk.upload(self, files: [upload.File]) -> Int {
  @owner.post("{@path}/runs", upload_of(files)).int_at("id")
}

pub fn Desk.upload_to(
  self,
  branch: Branch,
  files: [upload.File],
  from: Branch? = none,
  is_partial: Bool = false,
) -> Int {
  sent = upload.Upload { commit: "c0ffee", branch, from_branch: from, is_partial, files }
  @owner.post("{@path}/runs", json.encode(sent)).int_at("id")
}

pub fn Desk.mutants(self, run: Int) -> List<Mutant> {
  mutants_in(@owner.get("{@path}/runs/{run}/mutants?limit=1000"))
}

pub fn mutants_in(reply: Reply) -> List<Mutant> {
  json.try_decode<List<Mutant>>(reply.json_at("items")) else panic("the items aren't mutants")
}

// Returns a sheet's cells, beginning with its headings.
pub fn rows_in(sheet: Reply) -> List<List<Text>> {
  csv.rows(sheet.body.trim_prefix("\u{feff}"), ',')
}

pub fn key_request(owner_name: Str) -> Text {
  json.object().put("label", "{owner_name}'s CI").put("password", password_of(owner_name)).finish()
}

// Returns a build machine with a new key, and the path that revokes it.
pub fn Desk.add_key(self) -> (TestClient, Text) {
  reply = @owner.post("{@path}/keys", key_request(@owner.name))
  machine =
    as_user("{@owner.name}-ci").with_header("authorization", "Bearer {reply.text_at("key")}")
  (machine, "{@path}/keys/{reply.text_at("id")}")
}

pub fn Desk.mark(self, by: TestClient, mutant: Mutant, verdict: Verdict, note: Str = "") -> Reply {
  body = json.object().put("verdict", verdict).put("note", note).finish()
  by.put("{@path}/mutants/{mutant.id}/verdict", body)
}

pub fn Desk.verdicts(self, run: Int) -> List<Verdict> { @mutants(run).map(each => each.verdict) }

// Each of these returns a new team, whose run 1 has those files, on main. Its A is marked
// equivalent.
pub fn desk_with_a() -> Desk { desk_with("A") }
pub fn desk_with_a_and_b() -> Desk { desk_with("AB") }

fn desk_with(letters: Str) -> Desk {
  desk = new_desk()
  desk.mark_at(desk.upload(lettered(letters)), "a.c", :equivalent, "safe")
  desk
}

// Has the owner mark the run's one mutant at a place, which is written as "a.c" or "a.c:8".
pub fn Desk.mark_at(self, run: Int, place: Str, verdict: Verdict, note: Str = "") {
  found = @mutants(run).filter(each => each.file == place or "{each.file}:{each.line}" == place)
  expect found.size == 1 and @mark(@owner, found[0], verdict, note).status() == 200
}

// Returns, say, "a.c equivalent, b.c untriaged".
pub fn Desk.summary(self, run: Int) -> Text {
  @mutants(run).map(mutant => "{mutant.file} {mutant.verdict.name}").join(", ")
}

// Returns the verdict that a file's one mutant has in each of the runs, whichever folder it's in.
pub fn Desk.across(self, runs: [Int], file_name: Str) -> List<Verdict> {
  runs.map(run => {
    found = @mutants(run).filter(mutant => "/{mutant.file}".ends_with("/{file_name}"))
    expect found.size == 1
    found[0].verdict
  })
}

// Says whether the reply is a 409 with that code, whose error has those words in it.
pub fn is_refused_for(reply: Reply, code: Str, words: Str) -> Bool {
  reply.status() == 409 and reply.text_at("code") == code and reply.text_at("error").contains(words)
}

pub fn query_of(filter: Str, sort: Str = "", is_shared: Bool = false, name: Str = "To do") -> Text {
  json.object()
    .put("name", name)
    .put("filter", filter)
    .put("sort", sort)
    .put("is_shared", is_shared)
    .finish()
}

// Returns the new query's path.
pub fn Desk.save_query(self, by: TestClient, body: Str) -> Text {
  "{@path}/queries/{by.post("{@path}/queries", body).int_at("id")}"
}

// Adds rows directly, where it would take thousands of requests.
pub fn change_database(statement: sql.Statement) {
  with db.Pool = db.new_pool(), db.Db = test_db.of_scene() { _ = db.execute(statement) }
}
