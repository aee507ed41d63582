# Shared Mutant Triage Desk

An HTTP service on Postgres, where a team decides which surviving mutants matter. Builds upload
their mutation runs. Reviewers save and share queries over the survivors, mark each as equivalent,
ignored or needing a test, and export sheets. A verdict follows its mutant into later runs, even
when its code or its file moves, and from a pull request into its merge. NOTES.md has the open
questions about SPEC.md, and the finer rules.

## Running it
**The desk is for a network whose users are known, and not for the open internet.** Anyone who can
reach it can sign up, there are no quotas, and an owner adds people to a team without asking them.

`stet build` writes tmp/main. It needs Postgres 14 or later, and creates its own tables.

    DATABASE_URL=postgres://desk:secret@localhost/desk tmp/main

It listens on `HOST` and `PORT`, which are 127.0.0.1 and 8080 unless you set them. Set `HOSTS` to
the names that it's called by. One caller can use four of its 16 database connections, so keep
`SQL_POOL` well above that.

Stop any build from before `old_path` before you start this one, since it can't follow a verdict
through a move. Once this build has migrated a database, such a build won't start there again. The
first start reads every stored mutant. If the database is from before branches, it also rewrites many
that have a verdict, which takes 45 s for a million if nearly all do.

Older builds gave a mutant on a blank line the fingerprint of the next line of code. Those that they
stored, and those that they stored as their twins, start untriaged once, when their file is next sent.

## A first session
```sh
desk=http://127.0.0.1:8080
password='a long password for ann'
ann=$(curl -s $desk/accounts --json "{\"name\": \"ann\", \"password\": \"$password\"}" | jq -r .token)
team=$desk/teams/$(curl -s --oauth2-bearer $ann $desk/teams --json '{"name": "Compiler"}' | jq -r .id)
key=$(curl -s --oauth2-bearer $ann $team/keys --json "{\"label\": \"CI\", \"password\": \"$password\"}" | jq -r .key)

# The build uploads a run.
curl -s --oauth2-bearer $key $team/runs --json '{"commit": "4f2a9c1", "files": [{
  "path": "src/parser/lex.c",
  "source": "int fits(int n) {\n  return n < 10;\n}\n",
  "mutants": [{"line": 2, "operator": "boundary", "original": "<", "replacement": "<=", "outcome": "survived"}]}]}'

# A reviewer saves a query, exports its results, and marks the first.
query=$team/queries/$(curl -s --oauth2-bearer $ann $team/queries --json '{
  "name": "Parser boundaries", "is_shared": true, "sort": "file,line",
  "filter": "verdict = \"untriaged\" and operator = \"boundary\" and file starts_with \"src/parser/\""}' | jq .id)
curl -s --oauth2-bearer $ann $query/results.csv
mutant=$(curl -s --oauth2-bearer $ann $query/results | jq '.items[0].id')
curl -s --oauth2-bearer $ann -X PUT $team/mutants/$mutant/verdict --json '{"verdict": "needs_test", "note": "Try 10."}'
```

## A pull request, from its first upload to its merge
An upload may name its `branch`, which is `main` if it doesn't, and a `from_branch` to take verdicts
from. Its parents are the latest runs of those two, and a new branch that names none starts from
`main`. If both parents have a verdict for a mutant, the one that was given last wins. With
`is_partial`, the files that it doesn't list are copied from the parent on its own branch, or else
from its only parent. This goes on from the session above.
```sh
changed='[{"path": "src/parser/peek.c", "source": "return at < end;\n",
  "mutants": [{"line": 1, "operator": "boundary", "original": "<", "replacement": "<=", "outcome": "survived"}]}]'

# Each push uploads just the files that the pull request changed. The run has 2 mutants, since
# lex.c's is copied from main, and that one still needs a test.
curl -s --oauth2-bearer $key $team/runs --json '{"commit": "b71e0d3",
  "branch": "pr-7", "from_branch": "main", "is_partial": true, "files": '"$changed"'}'

# A reviewer triages it. Nothing changes on main.
mutant=$(curl -s --oauth2-bearer $ann "$query/results?branch=pr-7" | jq '.items[0].id')
curl -s --oauth2-bearer $ann -X PUT $team/mutants/$mutant/verdict --json '{"verdict": "equivalent"}'

# The merge's build names the branch that it brought in, and peek.c's mutant is equivalent on main.
merge=$(curl -s --oauth2-bearer $key $team/runs --json '{"commit": "c09a4e8",
  "from_branch": "pr-7", "is_partial": true, "files": '"$changed"'}' | jq .id)
curl -s --oauth2-bearer $ann $team/runs/$merge/mutants | jq -c '.items[] | [.file, .verdict, .is_copy]'
```
- **A partial merge has to list every file that the pull request changed.** Once `main` has a run, only
  verdicts come from `from_branch`, and not files.
- To drop a file that was deleted, list it with an empty `source` and no `mutants`. If a push undoes its
  changes to a file, list that too, or the branch keeps the changed mutants.
- To see just what a run sent, add `is_copy = false` to a query's filter.
- A verdict that's given on the pull request after its merge still reaches `main`, unless the merge's
  run or its parent on that branch has been deleted, or the mutant was given its own on the way.

## Moving a file
Give a file that was moved or renamed an `old_path`. A mutant that has no match in a parent is looked
for there again, as if its file had that path. This goes on from the merge above.
```sh
# peek.c has moved to src/scan. Its mutant is still equivalent, and the old file isn't copied.
moved=$(curl -s --oauth2-bearer $key $team/runs --json '{"commit": "5d83f17", "is_partial": true, "files": [{
  "path": "src/scan/peek.c", "old_path": "src/parser/peek.c", "source": "return at < end;\n",
  "mutants": [{"line": 1, "operator": "boundary", "original": "<", "replacement": "<=", "outcome": "survived"}]}]}' | jq .id)
curl -s --oauth2-bearer $ann $team/runs/$moved/mutants | jq -c '.items[] | [.file, .verdict, .is_copy]'
```
- A mutant's `file` and `identity` come from `path`, so the branch's next upload needn't repeat
  `old_path`, though it may. A verdict that's given later, in a run from before the move, follows too.
- A partial merge should repeat `old_path`, and so should a pull request that's rebased onto a move.
  Otherwise the old file is copied from the upload's own branch. If both parents have the same verdict,
  it goes to the file that was sent, and not to that copy.
- **A verdict that was given at the old path on the pull request only follows if the upload sends
  `old_path`.** Otherwise a partial upload leaves it on the copy, and a whole one drops it.
- A verdict never lands on two mutants of a run. If a file is copied, the one that stayed keeps it. If
  two files give one `old_path` and have the same mutant, the first by path gets it.
- A match at a mutant's own path comes first. So if two files swap names, and both have a mutant with
  the same surrounding lines, its verdicts stay with the names.

## Building a commit again
An upload gets 409, and isn't stored, if its branch has a run of the same `commit` and that branch's
latest run is of another. Storing it would drop the verdicts on whatever has been added since. The reply's
`code` is `older_commit`, and its `error` names that commit's newest run there. Deleted runs don't count.

**The desk can't tell when two commits' first builds finish out of order.** The one that arrives last
becomes the branch's latest run, even if its commit is the older.

## Identical mutants
Twins are mutants with the same file, mutation and surrounding lines, so only their order tells them
apart. If an upload has more or fewer of them than a parent, whatever their outcomes, none of them
gets a verdict from that parent. If it has as many, their verdicts go by order. If their file has an
`old_path`, the same rule is then tried there.

**The other parent may still give them a verdict, even an old one.** Say that `main` goes from two
twins to one, and then to two again, while a pull request keeps the first two. Its merge brings their
old verdicts back, by order, though one of `main`'s twins is new.

**When one twin goes and another comes in the same upload, the desk can't tell.** Their number is the
same, so one of them can get another's verdict.

## When someone leaves
The keys that they made go on working, so that builds don't stop, and they may have kept a copy. Each
key in `GET T/keys` has its maker's id as `creator`. As an owner, look for those whose `creator` isn't
an `id` in `GET T/members`. Give each build that uses one a new key, and then revoke the old one.
```sh
members=$(curl -s --oauth2-bearer $ann $team/members | jq '[.items[].id]')
curl -s --oauth2-bearer $ann $team/keys | jq --argjson members "$members" '.items[] | select(.creator | IN($members[]) | not)'
curl -s --oauth2-bearer $ann -X DELETE $team/keys/ID
```
Each list has 100 to a page, so follow its `next` if it has one.

## Routes
Bodies are JSON, and a session's token or a key is sent as a bearer token. A list has `items`, takes
`?limit=`, and has a `next` to pass as `?after=` if there's more. `T` stands for `/teams/:team`.

| Route | Who | What it takes or does |
|-|-|-|
| `POST /accounts`, `POST /login` | anyone | `name`, `password`. Returns a `token` |
| `POST /password`, `POST /logout` | signed in | The first takes `old_password`, `new_password` |
| `POST /teams`, `GET /teams` | signed in | `name`. Whoever starts a team owns it |
| `GET T/members` | member | |
| `POST T/members` | owner | `name`, and `role`: `reviewer` or `owner`. Adds someone, or changes their role |
| `DELETE T/members/:id` | owner, or that member | |
| `POST T/keys`, `GET T/keys`, `DELETE T/keys/:id` | owner | `label`, and the owner's `password`. The `key` is shown once |
| `POST T/runs` | key or member | As above. Send an `idempotency-key` header, so that a retry makes no second run |
| `GET T/runs`, `GET T/runs/:id/mutants` | member | The runs, newest first, or just those of `?branch=NAME`, and all of one's mutants |
| `DELETE T/runs/:id` | owner | A branch's latest run gets 409 if it has verdicts that no other run of the team has, and the `error` says how many. With `?force=true` it's deleted, and they're lost |
| `PUT T/mutants/:id/verdict` | member | `verdict`: `equivalent`, `ignored`, `needs_test` or `untriaged`, and an optional `note` |
| `POST T/queries`, `GET T/queries`, `GET T/queries/:id` | member | `name`, `filter`, and optionally `sort` and `is_shared` |
| `PUT T/queries/:id`, `DELETE T/queries/:id` | its author | An owner can also delete a shared one |
| `GET T/queries/:id/results` | member | The survivors that it finds in the latest run of `main` or of `?branch=NAME`, or in `?run=ID`, and their `total` |
| `GET T/queries/:id/results.csv` | member | All of them as a sheet. With `?engine=memory`, the query runs in memory and not in SQL |
| `GET /healthz` | anyone | |

An outcome is `killed`, `survived`, `no_coverage`, `timeout` or `error`. The survivors are those
that `survived` or have `no_coverage`.

A filter compares `file`, `line`, `operator`, `original`, `replacement`, `outcome`, `verdict`,
`note`, `reviewer`, `marked_at`, `identity`, `is_copy`, `id` and `run_id` by `=`, `!=`, `<`, `<=`,
`>`, `>=`, `in (…)`, `contains`, `starts_with` and `like`, and joins those with `and`, `or`, `not` and
parentheses. A blank one finds every survivor. A sort lists fields, as in `file,-line`.

## What's proved, and what's tested
A mutant's identity is a fingerprint of its path, its mutation and its surroundings, followed by a
number that tells twins apart. Its surroundings are its own line, even if that's blank, and the two on each
side that aren't. If a side has fewer, its surroundings go to that end of the file.

**No proof sees what a SQL statement does.** So what's loaded, what's stored and what a reply shows are
only tested, and so is keeping teams and private queries apart. The proofs are for calls that return,
and they trust the server library.

**Proved of an upload,** between reading its JSON and storing it:
- It gets identities unless it has over 100,000 mutants, repeats a path or has a line past the end
  of its source. Each mutant is then handed to the database once, with its file, line, code and outcome
  as sent.
- Each has the fingerprint of its own file and line. Inserting, deleting or changing lines outside its
  surroundings leaves that as it was, even if its own line is blank.
- Its number is how many twins are before it, so adding or removing one of those does change its identity.
- No two of the mutants that were sent have the same identity.
- Of its parent's mutants, a partial upload picks just those of the files that it doesn't list or give as
  an `old_path`. They get it refused only if they would take it over 100,000.
- A mutant, whether it's sent or copied, matches the one in a parent that has its identity and as many
  twins. If there's none, it's looked for in the same way as if its file had the `old_path`.
- No two mutants have the same match. One that matches at its own path gets it, or else the first that
  matches at its `old_path`.
- A mutant gets its match's verdict, whatever its outcome, and the later one if it has two matches with
  verdicts. It gets no other verdict, so with no match it starts untriaged.
- No verdict lands on two mutants of the new run. If two could get it, one that was sent comes before a
  copy, and otherwise one that has it from its own branch comes first. The other gets its remaining match's
  verdict, if that's free.

**Proved of a late verdict,** which is one that's given when later runs are already there: each upload
records what its mutants matched, and the desk follows those records one run at a time. In each, the verdict
goes to at most one of the mutants that were loaded, and goes on only from that one. One that was sent comes
before a copy, and otherwise a match on the run's own branch comes first. Finding the runs and their records,
reading them rightly and taking them in order are only tested. So it isn't proved that a late verdict follows
a move or a merge, or that it stops at a mutant that was given its own.

**Proved of the routes:**
- All but signing up, logging in and `/healthz` need a session or a key.
- A caller only counts as a team's member, owner or build machine if the library finds them in that team
  with such a role. A member may upload too. That a new key gets a build machine's role, and so can only
  upload, is only tested.
- Once a team has been started, whoever changes its data was checked that way in the same transaction.
  Deleting a run, adding someone, changing a role, and making or revoking a key take an owner. This covers
  the functions that src/main.stet lists, and that list is kept by hand.
- `PUT` and `DELETE` on a query look it up for the caller first. Who may see, change or delete it is only
  tested.

**Checked by the database** at every write: no identity, and no verdict, is on two mutants of a run.

**Only tested:**
- The rest of an upload: reading its JSON, normalizing whitespace, that different surroundings get different
  fingerprints, the order of files and of mutants on one line, giving out ids, choosing the parents, and
  that verdicts are kept in the order they were given. So is storing a partial run's copies, with their
  originals' identities, files, lines, code and outcomes.
- That a verdict reaches runs that were uploaded before it was given, or at the same time. Random
  histories with twins, every outcome and deleted runs are compared with two models. One has branches,
  merges and partial runs, with moves and without, and the other is of a team that uses none of those.
- That a file that has only moved keeps its verdicts, with their notes, reviewers and times, from one
  upload to the next. "Moving a file" has the exceptions.
- That nothing shows on a branch that didn't take it, and that a partial upload gives what a whole one
  would. In those histories, a second team sends every file, and has to get the same mutants. Their
  verdicts aren't compared once a copy has lost one to a mutant that was sent.
- That a late verdict stops where the number of twins changed, or where another verdict was given, even
  in runs that an older build stored.
- That an older commit's rebuild is refused and changes nothing, in random histories and when it arrives
  with the next commit.
- That deleting a branch's latest run loses no verdict unless it's forced, in those histories with branches,
  and when a verdict is given at the same time.
- That a query gives the same mutants, in the same order, in the database and in memory. Hundreds of
  random and odd queries are compared.
- That verdicts between pages never get one refused, or hide another mutant. Every field is sorted both
  ways, with short texts and long ones, and a script pages past code that fills the largest upload.
- That teams are kept apart on every route, and what each role and key may do.
- That no count, order, id or refusal gives away a private query, or a team's work. A few scenes are
  played with the secret and without it, and an outsider's replies have to match to the byte. How
  long a reply takes isn't compared.
- That one caller's slow requests leave room for others, that a search of one mutant is quick or is
  refused, that a request reads few rows even if Postgres's statistics are old, and that a late verdict
  reads few for each later run in 18 ways of renaming and merging files. Scripts in test/ try these on the
  built program, and some of them need `psql`.
- The sheets, the other limits, and the largest uploads, which test/largest_run.py,
  test/largest_partial_run.py, test/largest_move.py and test/many_renames.py send to the program.
