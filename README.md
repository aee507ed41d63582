# Shared Mutant Triage Desk

Mutation testing makes small changes to a program, called mutants, to see whether its tests notice. A
mutant that no test catches is a survivor. The desk is an HTTP service where a team decides which
survivors matter.

Your build uploads each commit's mutants as a run. Reviewers save and share queries over the survivors,
export them as sheets, and give each a verdict: it's equivalent, it's ignored, or it needs a test. A
verdict follows its mutant into later runs, even when its code or its file moves, so nobody has to judge
the same mutant at every commit.

## A first session
**The desk is for a network whose users are known, and not for the open internet.** Anyone who can
reach it can sign up, there are no quotas, and an owner adds people to a team without asking them.

You need Stet, Postgres 14 or later, curl 7.82 or later, and jq. Run this in the project's folder. It
builds the desk, and starts it with a database of its own.

    stet run

Once it's listening, run this in another terminal.
```sh
# Ann signs up, starts a team, and makes a key for its build.
desk=http://127.0.0.1:8080
password='a long password for ann'
ann=$(curl -s $desk/accounts --json "{\"name\": \"ann\", \"password\": \"$password\"}" | jq -r .token)
team=$desk/teams/$(curl -s --oauth2-bearer $ann $desk/teams --json '{"name": "Compiler"}' | jq -r .id)
key=$(curl -s --oauth2-bearer $ann $team/keys --json "{\"label\": \"CI\", \"password\": \"$password\"}" | jq -r .key)

# The build uploads a run.
curl -s --oauth2-bearer $key $team/runs --json '{"commit": "4f2a9c1", "files": [{
  "path": "src/parser/lex.c",
  "source": "int fits(int n) {\n  return n < 10;\n}\n",
  "mutants": [{"line": 2, "operator": "boundary", "original": "<", "replacement": "<=", "outcome": "survived"}]}]}'

# A reviewer saves a query, exports its results, and marks the first.
query=$team/queries/$(curl -s --oauth2-bearer $ann $team/queries --json '{
  "name": "Parser boundaries", "is_shared": true, "sort": "file,line",
  "filter": "verdict = \"untriaged\" and operator = \"boundary\" and file starts_with \"src/parser/\""}' | jq .id)
curl -s --oauth2-bearer $ann $query/results.csv
mutant=$(curl -s --oauth2-bearer $ann $query/results | jq '.items[0].id')
curl -s --oauth2-bearer $ann -X PUT $team/mutants/$mutant/verdict --json '{"verdict": "needs_test", "note": "Try 10."}'
```
It prints the new run, a sheet with its one survivor, and that mutant with the verdict `needs_test`.

## How a verdict follows its mutant
- A mutant's **surroundings** are its own line, even if that's blank, and the two lines on each side that
  aren't blank. If a side has fewer, they go to that end of the file.
- **Twins** are mutants with the same path, operator, original and replaced code, and surroundings. Only
  their order in the file tells them apart.
- A mutant's **identity** is a fingerprint of those things, followed by how many twins are before it.
- A run's **parents** are the earlier runs that it takes verdicts from. It has up to two: the latest run of
  its own branch, and the latest run of the branch that it starts from or merges.
- A **copy** is a mutant that the desk fills in from a parent, when an upload lists only some of the files.
- A **late verdict** is one that's given on a run when later runs are already there.

Each mutant of a new run matches the one in a parent that has its identity and as many twins, and takes
that one's verdict. If it has a match with a verdict in both parents, the verdict that was given last wins.
With no match, it starts untriaged. A late verdict goes forward through the same matches, until it meets a
mutant that was given its own.

## What an upload says
| Field | What it means |
|-|-|
| `commit` | The commit that was built. It's compared exactly, as branches and paths are |
| `branch` | The branch that the run is on. The default is `main` |
| `from_branch` | Another branch to take verdicts from. If it's left out, a branch with no runs starts from `main` |
| `is_partial` | If it's true, the mutants of the files that aren't listed are copied from the parent on the run's own branch, or else from its only parent. The default is false, which drops them |
| `files` | The files that were mutated |
| `files[].path` | The file's path, which can be listed only once |
| `files[].old_path` | Where the file was before, if it has been moved or renamed. This is optional |
| `files[].source` | The file's whole text, without any mutation. It isn't stored. A line ends with LF or CR LF, and not with a CR alone |
| `files[].mutants` | All of the file's mutants, including those that were killed |
| `mutants[].line` | The line of `source` that the mutant is on, counting from 1 |
| `mutants[].operator` | Your tool's name for this kind of change, such as `boundary` |
| `mutants[].original` | The code that was replaced |
| `mutants[].replacement` | The code that took its place |
| `mutants[].outcome` | `killed`, `survived`, `no_coverage`, `timeout` or `error`. The survivors are those that `survived` or have `no_coverage` |

## A pull request, from its first upload to its merge
This goes on from the first session.
```sh
changed='[{"path": "src/parser/peek.c", "source": "return at < end;\n",
  "mutants": [{"line": 1, "operator": "boundary", "original": "<", "replacement": "<=", "outcome": "survived"}]}]'

# Each push uploads just the files that the pull request changed. The run has 2 mutants, since
# lex.c's is copied from main, and that one still needs a test.
curl -s --oauth2-bearer $key $team/runs --json '{"commit": "b71e0d3",
  "branch": "pr-7", "from_branch": "main", "is_partial": true, "files": '"$changed"'}'

# A reviewer triages it. Nothing changes on main.
mutant=$(curl -s --oauth2-bearer $ann "$query/results?branch=pr-7" | jq '.items[0].id')
curl -s --oauth2-bearer $ann -X PUT $team/mutants/$mutant/verdict --json '{"verdict": "equivalent"}'

# The merge's build names the branch that it brought in, and peek.c's mutant is equivalent on main.
merge=$(curl -s --oauth2-bearer $key $team/runs --json '{"commit": "c09a4e8",
  "from_branch": "pr-7", "is_partial": true, "files": '"$changed"'}' | jq .id)
curl -s --oauth2-bearer $ann $team/runs/$merge/mutants | jq -c '.items[] | [.file, .verdict, .is_copy]'
```
- **A partial merge has to list every file that the pull request changed.** Once `main` has a run, only
  verdicts come from `from_branch`, and not files.
- To drop a file that was deleted, list it with an empty `source` and an empty list of `mutants`. If a push
  undoes its changes to a file, list that too, or the branch keeps the changed mutants.
- **A branch name that's used again goes on from its old runs,** even with `from_branch`. So a partial
  upload is filled in with that old run's files.
- **If your trunk isn't `main`, name it as each new branch's `from_branch`.** Otherwise the branch gets no
  copies or verdicts from it. Ask for its results with `?branch=`, too.
- A verdict that's given on the pull request after its merge still reaches `main`, unless the merge's
  run or its parent on that branch has been deleted, or the mutant was given its own on the way.

## Moving a file
Give a file that was moved or renamed an `old_path`. A mutant that has no match in a parent is looked
for there again, as if its file had that path. This goes on from the merge above.
```sh
# peek.c has moved to src/scan. Its mutant is still equivalent, and the old file isn't copied.
moved=$(curl -s --oauth2-bearer $key $team/runs --json '{"commit": "5d83f17", "is_partial": true, "files": [{
  "path": "src/scan/peek.c", "old_path": "src/parser/peek.c", "source": "return at < end;\n",
  "mutants": [{"line": 1, "operator": "boundary", "original": "<", "replacement": "<=", "outcome": "survived"}]}]}' | jq .id)
curl -s --oauth2-bearer $ann $team/runs/$moved/mutants | jq -c '.items[] | [.file, .verdict, .is_copy]'
```
- A mutant's `file` and `identity` come from `path`, so the branch's next upload needn't repeat
  `old_path`, though it may. A late verdict from before the move follows too.
- A partial merge should repeat `old_path`, and so should a pull request that's rebased onto a move.
  Otherwise the old file is copied from the upload's own branch. If both parents have the same verdict,
  it goes to the file that was sent, and not to that copy.
- **A verdict that was given at the old path on the pull request only follows if the upload sends
  `old_path`.** Otherwise a partial upload leaves it on the copy, and a whole one drops it.
- **If you duplicate a file and give the new one an `old_path`, a partial upload drops the original,**
  unless it lists that too. If both are listed, the original keeps its verdicts.
- If two files give one `old_path` and have the same mutant, the first by path gets its verdict.
- A match at a mutant's own path comes first. So if two files swap names, and both have a mutant with
  the same surroundings, its verdicts stay with the names.

## Twins can get the wrong verdicts
If an upload has more or fewer twins than a parent, none of them gets a verdict from that parent. If it
has as many, their verdicts go by order, which can go wrong in three ways.
- **Twins on one line must be sent left to right.** An upload gives no columns, so if their order in it
  changes, they swap verdicts.
- When one twin goes and another comes in the same upload, the desk can't tell. Their number is the same,
  so one of them can get another's verdict.
- The other parent may bring back an old verdict. Say that `main` goes from two twins to one, and then to
  two again, while a pull request keeps the first two. Its merge gives their verdicts to `main`'s twins,
  though one of those is new.

## Retrying, rebuilding and undoing
Send an `idempotency-key` header with each upload, so that a retry makes no second run.

An upload gets 409, and isn't stored, if its branch has a run of the same `commit` and that branch's
latest run is of another. Storing it would drop the verdicts on whatever has been added since. The reply's
`code` is `older_commit`, and its `error` names that commit's newest run there. Deleted runs don't count.

**The desk can't tell when two commits' first builds finish out of order.** The one that arrives last
becomes the branch's latest run, even if its commit is the older.

To undo an upload, an owner deletes its run, and the one before it is the branch's latest again. Deleting a
branch's latest run gets 409 if it has verdicts that no other run of the team has, and the `error` says how
many. With `?force=true` it's deleted, and they're lost.

**Uploading a deleted run again needs a new `idempotency-key`.** The old key gets the first reply, and no
run is made.

## Queries and sheets
A filter compares `file`, `line`, `operator`, `original`, `replacement`, `outcome`, `verdict`,
`note`, `reviewer`, `marked_at`, `identity`, `is_copy`, `id` and `run_id` by `=`, `!=`, `<`, `<=`,
`>`, `>=`, `in (…)`, `contains`, `starts_with` and `like`, and joins those with `and`, `or`, `not` and
parentheses. A blank one finds every survivor. A sort lists fields, as in `file,-line`.
- To see just what a partial upload sent, add `is_copy = false` to the filter.
- **A date means midnight in UTC.** So `marked_at = 2027-01-07` and `marked_at <= 2027-01-07` both miss that
  day's verdicts. Write `marked_at >= 2027-01-07 and marked_at < 2027-01-08`.
- **Unknown URL parameters are ignored.** A slip such as `?Branch=pr` or `?run_id=2` gets `main`'s latest
  results, and no error.
- **A sheet may have a `'` inside a cell,** as well as at its start, so that a spreadsheet won't run or
  convert the text. For example, `f(a,-b)` becomes `f(a,'-b)`. The results in JSON have it as it was sent.
- **A very large page of mutants can get 500** before it's large enough to get 507. For either, ask for a
  smaller `limit`.

## When someone leaves
The keys that they made go on working, so that builds don't stop, and they may still know them. Each
key in `GET T/keys` has its maker's id as `creator`. As an owner, look for those whose `creator` isn't
an `id` in `GET T/members`. Give each build that uses one a new key, and then revoke the old one by
putting its `id` in place of `ID` below.
```sh
members=$(curl -s --oauth2-bearer $ann $team/members | jq '[.items[].id]')
curl -s --oauth2-bearer $ann $team/keys | jq --argjson members "$members" '.items[] | select(.creator | IN($members[]) | not)'
curl -s --oauth2-bearer $ann -X DELETE $team/keys/ID
```
Each list has 100 to a page, so follow its `next` if it has one.

## Routes
Bodies are JSON, and a session's token or a key is sent as a bearer token. A list has `items`, takes
`?limit=`, and has a `next` to pass as `?after=` if there's more. `T` stands for `/teams/:team`.

| Route | Who | What it takes or does |
|-|-|-|
| `POST /accounts`, `POST /login` | anyone | `name`, `password`. Returns a `token` |
| `POST /password`, `POST /logout` | signed in | The first takes `old_password`, `new_password` |
| `POST /teams`, `GET /teams` | signed in | `name`. Whoever starts a team owns it |
| `GET T/members` | member | |
| `POST T/members` | owner | `name`, and `role`: `reviewer` or `owner`. Adds someone, or changes their role |
| `DELETE T/members/:id` | owner, or that member | |
| `POST T/keys`, `GET T/keys`, `DELETE T/keys/:id` | owner | `label`, and the owner's `password`. The `key` is shown once |
| `POST T/runs` | key or member | An upload, as above |
| `GET T/runs`, `GET T/runs/:id/mutants` | member | The runs, newest first, or just those of `?branch=NAME`, and all of one's mutants |
| `DELETE T/runs/:id` | owner | See "Retrying, rebuilding and undoing" |
| `PUT T/mutants/:id/verdict` | member | `verdict`: `equivalent`, `ignored`, `needs_test` or `untriaged`, and an optional `note` |
| `POST T/queries`, `GET T/queries`, `GET T/queries/:id` | member | `name`, `filter`, and optionally `sort` and `is_shared` |
| `PUT T/queries/:id`, `DELETE T/queries/:id` | its author | An owner can also delete a shared one |
| `GET T/queries/:id/results` | member | The survivors that it finds in the latest run of `main` or of `?branch=NAME`, or in `?run=ID`, and their `total` |
| `GET T/queries/:id/results.csv` | member | All of them as a sheet. With `?engine=memory`, the query runs in memory and not in SQL |
| `GET /healthz` | anyone | |

## Running it for a team
`stet build` writes tmp/main. Give it the address of a Postgres database, where it creates its own tables.

    DATABASE_URL=postgres://desk:secret@localhost/desk tmp/main

It listens on `HOST` and `PORT`, which are 127.0.0.1 and 8080 unless you set them. Set `HOSTS` to
the names that it's called by. One caller can use four of its 16 database connections, so keep
`SQL_POOL` well above that.

### Upgrading
**Stop any older build before you start this one.** The last one still starts on a migrated database, and
would go on applying its old rules there.

The first start may read every stored mutant. If the database is from before branches, it also rewrites
many that have a verdict, which takes 45 s for a million if nearly all do.

Older builds gave a mutant on a blank line the fingerprint of the next line of code. Those that they
stored, and those that they stored as their twins, start untriaged once, when their file is next sent.

## What's proved, and what's tested
`stet prove` checks the proofs, and `stet test --scripts` runs the tests. The scripts need Python and `psql`.

**No proof sees what a SQL statement does.** So what's loaded, what's stored and what a reply shows are
only tested. The proofs are for calls that return, and they trust the server library.

**These are proved of an upload,** between reading its JSON and storing it:
- It gets identities unless it has over 100,000 mutants, repeats a path or has a line past the end of its
  source. Each mutant that was sent is handed to the database once, as sent, and no two share an identity.
- Changing the lines outside a mutant's surroundings leaves its fingerprint as it was. Adding or removing
  a twin before it does change its identity.
- Of the parent's mutants, a partial upload picks just those of the files that it doesn't list or give as
  an `old_path`.
- A mutant only matches one that has its identity, at its path or else its `old_path`, and as many twins. It
  gets the later of its matches' verdicts, unless another mutant gets that one. With no match, it starts
  untriaged.
- No verdict lands on two mutants of the run. One that was sent comes before a copy, and otherwise one that
  has it from its own branch comes first.

**This is proved of a late verdict:** in each later run, it goes to at most one of the mutants that were
loaded, which is chosen in that same order, and it goes on only from that one.

**These are proved of the routes:**
- All but signing up, logging in and `/healthz` need a session or a key.
- Once a team has been started, whoever changes its data was found in that team in the same transaction.
  Deleting a run, adding someone, changing a role, and making or revoking a key take an owner. This covers
  the functions that src/main.stet lists, and that list is kept by hand.

**The database checks** at every write that no identity, and no verdict, is on two mutants of a run.

**The rest is only tested,** including these:
- An upload is read rightly, its whitespace is normalized, and different surroundings get different
  fingerprints. The right parents are chosen, and files, twins on one line and verdicts are kept in order.
- A late verdict follows moves and merges, and stops where it should. Branches are kept apart, a moved file
  keeps its verdicts, and a partial upload gives what a whole one would, unless a copy loses a verdict to a
  mutant that was sent. Random histories are compared with two separate models.
- An older commit's rebuild is refused, and undoing an upload loses no verdict unless it's forced.
- A query gives the same mutants in the database and in memory, and verdicts between its pages hide none.
- Teams and private queries are kept apart, and a key can only upload. No count, order, id or refusal gives
  a secret away, but how long a reply takes isn't compared.
- The sheets and the limits work, the largest uploads get through, and one caller's slow requests leave
  room for others.
