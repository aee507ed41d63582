# Shared Mutant Triage Desk

An HTTP service on Postgres, where a team decides which surviving mutants matter. Builds upload
their mutation runs. Reviewers save and share queries over the survivors, mark each as equivalent,
ignored or needing a test, and export sheets. A verdict follows its mutant into later runs, even
when its code moves. NOTES.md has the open questions about SPEC.md, and the finer rules.

## Running it
`stet build` writes tmp/main. It needs Postgres 14 or later, and creates its own tables.

    DATABASE_URL=postgres://desk:secret@localhost/desk tmp/main

It listens on `HOST` and `PORT`, which are 127.0.0.1 and 8080 unless you set them. Set `HOSTS` to
the names that it's called by. Anyone who can reach it can sign up, but sees only their own teams.

## A first session
```sh
desk=http://127.0.0.1:8080
password='a long password for ann'
ann=$(curl -s $desk/accounts --json "{\"name\": \"ann\", \"password\": \"$password\"}" | jq -r .token)
team=$desk/teams/$(curl -s --oauth2-bearer $ann $desk/teams --json '{"name": "Compiler"}' | jq -r .id)
key=$(curl -s --oauth2-bearer $ann $team/keys --json "{\"label\": \"CI\", \"password\": \"$password\"}" | jq -r .key)

# The build uploads a run.
curl -s --oauth2-bearer $key $team/runs --json '{"commit": "4f2a9c1", "files": [{
  "path": "src/parser/lex.c",
  "source": "int fits(int n) {\n  return n < 10;\n}\n",
  "mutants": [{"line": 2, "operator": "boundary", "original": "<", "replacement": "<=", "outcome": "survived"}]}]}'

# A reviewer saves a query, exports its results, and marks the first.
query=$team/queries/$(curl -s --oauth2-bearer $ann $team/queries --json '{
  "name": "Parser boundaries", "is_shared": true, "sort": "file,line",
  "filter": "verdict = \"untriaged\" and operator = \"boundary\" and file starts_with \"src/parser/\""}' | jq .id)
curl -s --oauth2-bearer $ann $query/results.csv
mutant=$(curl -s --oauth2-bearer $ann $query/results | jq '.items[0].id')
curl -s --oauth2-bearer $ann -X PUT $team/mutants/$mutant/verdict --json '{"verdict": "needs_test", "note": "Try 10."}'
```

## Routes
Bodies are JSON, and a session's token or a key is sent as a bearer token. A list has `items`, takes
`?limit=`, and has a `next` to pass as `?after=` if there's more. `T` stands for `/teams/:team`.

| Route | Who | What it takes or does |
|-|-|-|
| `POST /accounts`, `POST /login` | anyone | `name`, `password`. Returns a `token` |
| `POST /password`, `POST /logout` | signed in | The first takes `old_password`, `new_password` |
| `POST /teams`, `GET /teams` | signed in | `name`. Whoever starts a team owns it |
| `GET T/members` | member | |
| `POST T/members` | owner | `name`, and `role`: `reviewer` or `owner`. Adds someone, or changes their role |
| `DELETE T/members/:id` | owner, or that member | |
| `POST T/keys`, `GET T/keys`, `DELETE T/keys/:id` | owner | `label`, and the owner's `password`. The `key` is shown once |
| `POST T/runs` | key or member | As above. Send an `idempotency-key` header, so that a retry makes no second run |
| `GET T/runs`, `GET T/runs/:id/mutants` | member | The runs, newest first, and all of one's mutants |
| `DELETE T/runs/:id` | owner | |
| `PUT T/mutants/:id/verdict` | member | `verdict`: `equivalent`, `ignored`, `needs_test` or `untriaged`, and an optional `note` |
| `POST T/queries`, `GET T/queries`, `GET T/queries/:id` | member | `name`, `filter`, and optionally `sort` and `is_shared` |
| `PUT T/queries/:id`, `DELETE T/queries/:id` | its author | An owner can also delete a shared one |
| `GET T/queries/:id/results` | member | The survivors that it finds in the latest run, or in `?run=ID`, and their `total` |
| `GET T/queries/:id/results.csv` | member | All of them as a sheet. With `?engine=memory`, the query runs in memory and not in SQL |
| `GET /healthz` | anyone | |

An outcome is `killed`, `survived`, `no_coverage`, `timeout` or `error`. The survivors are those
that `survived` or have `no_coverage`.

A filter compares `file`, `line`, `operator`, `original`, `replacement`, `outcome`, `verdict`,
`note`, `reviewer`, `marked_at`, `identity`, `id` and `run_id` by `=`, `!=`, `<`, `<=`, `>`, `>=`,
`in (…)`, `contains`, `starts_with` and `like`, and joins those with `and`, `or`, `not` and
parentheses. A blank one finds every survivor. A sort lists fields, as in `file,-line`.

## What's proved, and what's tested
A mutant's identity is a fingerprint of its file, its mutation and its surrounding lines, followed
by a number.

**Proved,** for every input:
- Inserting, deleting or changing lines outside a mutant's surroundings leaves its fingerprint as it
  was. Its number is how many mutants before it have the same fingerprint, so no others affect it.
- No two mutants of a run get the same fingerprint and number.
- At an upload, a mutant that's among the earlier run's gets the verdict that it had there, and any
  other starts untriaged. If identities don't repeat, and no verdict was on two of the earlier run's
  mutants, none lands on two of the new one's.

**Checked by the database** at every write: no identity, and no verdict, is on two mutants of a run.

**Only tested:**
- The code around those proofs: splitting and normalizing lines, that different code gets different
  fingerprints, putting mutants in order, writing an identity as text, and loading the earlier run.
- That a verdict reaches runs that were uploaded before it was given, or at the same time. Random
  histories are compared with a model.
- That a query gives the same mutants, in the same order, in the database and in memory. Hundreds of
  random and odd queries are compared.
- That teams are kept apart on every route, and what each role and key may do.
- The sheets, the limits, and the largest uploads, which test/largest_run.py sends to the program.
