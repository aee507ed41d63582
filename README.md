# Shared Mutant Triage Desk

An HTTP service on Postgres, where a team decides which surviving mutants matter. Builds upload
their mutation runs. Reviewers save and share queries over the survivors, mark each as equivalent,
ignored or needing a test, and export sheets. A verdict follows its mutant into later runs, even
when its code moves. NOTES.md has the open questions about SPEC.md, and the finer rules.

## Running it
**The desk is for a network whose users are known, and not for the open internet.** Anyone who can
reach it can sign up, there are no quotas, and an owner adds people to a team without asking them.

`stet build` writes tmp/main. It needs Postgres 14 or later, and creates its own tables.

    DATABASE_URL=postgres://desk:secret@localhost/desk tmp/main

It listens on `HOST` and `PORT`, which are 127.0.0.1 and 8080 unless you set them. Set `HOSTS` to
the names that it's called by. One caller can use four of its 16 database connections, so keep
`SQL_POOL` well above that.

Once this build has migrated a database, one from before teams numbered their own runs can't store
an upload there, and won't start again. Stop any build that doesn't count twins before you start this
one, or the uploads that it takes can still put a verdict on the wrong copy. The first start reads
every stored mutant, which takes about 15 s for a million.

## A first session
```sh
desk=http://127.0.0.1:8080
password='a long password for ann'
ann=$(curl -s $desk/accounts --json "{\"name\": \"ann\", \"password\": \"$password\"}" | jq -r .token)
team=$desk/teams/$(curl -s --oauth2-bearer $ann $desk/teams --json '{"name": "Compiler"}' | jq -r .id)
key=$(curl -s --oauth2-bearer $ann $team/keys --json "{\"label\": \"CI\", \"password\": \"$password\"}" | jq -r .key)

# The build uploads a run.
curl -s --oauth2-bearer $key $team/runs --json '{"commit": "4f2a9c1", "files": [{
  "path": "src/parser/lex.c",
  "source": "int fits(int n) {\n  return n < 10;\n}\n",
  "mutants": [{"line": 2, "operator": "boundary", "original": "<", "replacement": "<=", "outcome": "survived"}]}]}'

# A reviewer saves a query, exports its results, and marks the first.
query=$team/queries/$(curl -s --oauth2-bearer $ann $team/queries --json '{
  "name": "Parser boundaries", "is_shared": true, "sort": "file,line",
  "filter": "verdict = \"untriaged\" and operator = \"boundary\" and file starts_with \"src/parser/\""}' | jq .id)
curl -s --oauth2-bearer $ann $query/results.csv
mutant=$(curl -s --oauth2-bearer $ann $query/results | jq '.items[0].id')
curl -s --oauth2-bearer $ann -X PUT $team/mutants/$mutant/verdict --json '{"verdict": "needs_test", "note": "Try 10."}'
```

## Identical mutants
Twins are mutants with the same file, mutation and surrounding lines, so only their order tells them
apart. If an upload has more or fewer of them than the run before, whatever their outcomes, they all
start untriaged. If it has as many, their verdicts go by order.

**When one twin goes and another comes in the same upload, the desk can't tell.** Their number is the
same, so one of them can get another's verdict.

## When someone leaves
The keys that they made go on working, so that builds don't stop, and they may have kept a copy. Each
key in `GET T/keys` has its maker's id as `creator`. As an owner, look for those whose `creator` isn't
an `id` in `GET T/members`. Give each build that uses one a new key, and then revoke the old one.
```sh
members=$(curl -s --oauth2-bearer $ann $team/members | jq '[.items[].id]')
curl -s --oauth2-bearer $ann $team/keys | jq --argjson members "$members" '.items[] | select(.creator | IN($members[]) | not)'
curl -s --oauth2-bearer $ann -X DELETE $team/keys/ID
```
Each list has 100 to a page, so follow its `next` if it has one.

## Routes
Bodies are JSON, and a session's token or a key is sent as a bearer token. A list has `items`, takes
`?limit=`, and has a `next` to pass as `?after=` if there's more. `T` stands for `/teams/:team`.

| Route | Who | What it takes or does |
|-|-|-|
| `POST /accounts`, `POST /login` | anyone | `name`, `password`. Returns a `token` |
| `POST /password`, `POST /logout` | signed in | The first takes `old_password`, `new_password` |
| `POST /teams`, `GET /teams` | signed in | `name`. Whoever starts a team owns it |
| `GET T/members` | member | |
| `POST T/members` | owner | `name`, and `role`: `reviewer` or `owner`. Adds someone, or changes their role |
| `DELETE T/members/:id` | owner, or that member | |
| `POST T/keys`, `GET T/keys`, `DELETE T/keys/:id` | owner | `label`, and the owner's `password`. The `key` is shown once |
| `POST T/runs` | key or member | As above. Send an `idempotency-key` header, so that a retry makes no second run |
| `GET T/runs`, `GET T/runs/:id/mutants` | member | The runs, newest first, and all of one's mutants |
| `DELETE T/runs/:id` | owner | |
| `PUT T/mutants/:id/verdict` | member | `verdict`: `equivalent`, `ignored`, `needs_test` or `untriaged`, and an optional `note` |
| `POST T/queries`, `GET T/queries`, `GET T/queries/:id` | member | `name`, `filter`, and optionally `sort` and `is_shared` |
| `PUT T/queries/:id`, `DELETE T/queries/:id` | its author | An owner can also delete a shared one |
| `GET T/queries/:id/results` | member | The survivors that it finds in the latest run, or in `?run=ID`, and their `total` |
| `GET T/queries/:id/results.csv` | member | All of them as a sheet. With `?engine=memory`, the query runs in memory and not in SQL |
| `GET /healthz` | anyone | |

An outcome is `killed`, `survived`, `no_coverage`, `timeout` or `error`. The survivors are those
that `survived` or have `no_coverage`.

A filter compares `file`, `line`, `operator`, `original`, `replacement`, `outcome`, `verdict`,
`note`, `reviewer`, `marked_at`, `identity`, `id` and `run_id` by `=`, `!=`, `<`, `<=`, `>`, `>=`,
`in (…)`, `contains`, `starts_with` and `like`, and joins those with `and`, `or`, `not` and
parentheses. A blank one finds every survivor. A sort lists fields, as in `file,-line`.

## What's proved, and what's tested
A mutant's identity is a fingerprint of its file, its mutation and its surrounding lines, followed
by a number that tells identical mutants apart.

**Proved of an upload,** from its decoded body to the rows that are handed to the database:
- It gets identities unless it has over 100,000 mutants, repeats a path or has a line past the end
  of its source. Every mutant then becomes one row, with its file, line, code and outcome as sent.
- Each has the fingerprint of its own file and line. Inserting, deleting or changing lines outside
  its surroundings leaves the fingerprint as it was.
- Its number is how many mutants before it have the same fingerprint. So a change elsewhere that adds
  or removes one of those does change its identity.
- No two rows have the same identity, as it's written in the database.
- A mutant whose identity is among those loaded from the earlier run gets that one's verdict,
  whatever its outcome, if it has as many twins as there were among those. Any other starts
  untriaged. If no verdict was on two of those, none lands on two of the new rows.

**Proved of the routes:**
- All but signing up, logging in and `/healthz` need a session or a key.
- A caller is admitted to a team only if the library finds their seat in it. A key's seat only
  admits an uploader, and only an owner's admits an owner.
- Each function that allows a write to a team's rows, apart from starting the team, is only called
  for someone who was admitted in the same transaction. src/main.stet lists those functions.
- A query is only replaced or deleted after it's been looked up for the caller.

These are for calls that return, and they trust the server library. No proof sees what a SQL
statement does, so none says that a reply keeps teams or private queries apart.

**Checked by the database** at every write: no identity, and no verdict, is on two mutants of a run.

**Only tested:**
- What the proofs of an upload stop at: reading its JSON, normalizing a line, that different code
  gets different fingerprints, the order of files and of mutants on one line, giving out ids,
  loading the earlier run, and the insert itself.
- That a verdict reaches runs that were uploaded before it was given, or at the same time. Random
  histories with two files, twins, every outcome and deleted runs are compared with a model.
- That a late verdict stops where the number of twins changed, even in runs that an older build stored.
- That a query gives the same mutants, in the same order, in the database and in memory. Hundreds of
  random and odd queries are compared.
- That verdicts between pages never get one refused, or hide another mutant. Every field is sorted both
  ways, with short texts and long ones, and a script pages past code that fills the largest upload.
- That teams are kept apart on every route, and what each role and key may do.
- That no count, order, id or refusal gives away a private query, or a team's work. A few scenes are
  played with the secret and without it, and an outsider's replies have to match to the byte. How
  long a reply takes isn't compared.
- That one caller's slow requests leave room for others, that a search of one mutant is quick or is
  refused, and that a request reads few rows even if Postgres's statistics are old. Scripts in test/
  try these on the built program, and two of them need `psql`.
- The sheets, the other limits, and the largest uploads, which test/largest_run.py sends to the
  program.
