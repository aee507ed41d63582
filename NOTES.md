# Notes

## Rules that must always hold
README.md explains surroundings, twins, parents, copies and late verdicts.

1. Lines outside a mutant's surroundings never change its fingerprint, even if its own line is blank. So
   they never change its identity, unless they add or remove a twin above it.
2. No two mutants of one run share an identity.
3. My verdict follows its mutant's matches into the runs that come from its run, whatever their outcomes,
   unless it loses as below. It lands on at most one mutant in each, whatever was moved or copied.
   - Of two verdicts for one mutant, the one that was given last wins, with its note, reviewer and time.
     Marking a mutant `untriaged` counts as giving one.
   - If the parents offer one verdict to two mutants, one that was sent comes before a copy. Between two of
     a kind, the one that has it from its own branch comes first. The first gets it, unless it takes a later
     one. Whichever loses it gets what its remaining parent offers, if no other mutant takes that.
   - A late verdict chooses the same way, and only goes on from the mutant that got it. The one that loses
     keeps what it had. It replaces what was inherited, and never goes back.
   - A late verdict isn't offered to a mutant that was given its own, though it may get past that one by
     way of another branch. It passes a deleted run within a branch, unless the mutant was given its own
     there, but doesn't cross from a parent to a child on another branch once either has been deleted. So a
     copy does get it if the mutant that was sent isn't offered it.
4. A mutant that matches nothing in either of its run's parents, at its path or at its file's
   `old_path`, starts untriaged.
5. A saved query returns the same mutants whether it runs in the database or on rows in memory.
6. Nobody outside my team sees or changes our runs, verdicts or queries, and nobody else sees a
   query of mine until I share it. No count, order, id or refusal gives any of them away.
7. A build machine's key can only upload runs, only to its own team, and only until it's revoked.
8. Twins only match in a parent that has as many of them, at their path or else at their `old_path`, and
   then they match by order. They're counted whatever their outcomes, and a mutant with no twin is a group
   of one. If the number differs, none of them gets a verdict from that parent, now or later, and the old
   verdicts don't come back that way with the old number. The other parent may still give them one, even an
   old one.
9. Giving a verdict to a mutant that I've already been shown never gets my next page refused, and never
   makes me miss another mutant.
10. Nothing that's uploaded or marked on one branch shows on another, unless that one took from it,
    directly or through others.
11. A partial upload gives the same mutants, ids, counts and verdicts as if it had sent the other files
    unchanged, apart from those that it gives as an `old_path`. The exception is that rule 3 puts a mutant
    that was sent before a copy.
12. A file that has only moved, and says so by `old_path`, keeps its verdicts, with their notes,
    reviewers and times. The exception is a mutant that has a match at its new `path`. That comes first,
    even if it's untriaged, or two files swap names.
13. An upload or a deletion that's refused changes no run and no verdict.

## Other rules
**Identities**
- Whitespace is normalized in the surroundings, and in the original and the replaced code. That trims the
  text, and turns each run of whitespace into one space. So `a<b` isn't `a < b`.

**Runs**
- A run's parents are fixed when it's uploaded. A branch without runs supplies no parent, and no error. A
  branch whose runs have all been deleted is new again.
- A run that starts from `main` without naming it shows a null `from_branch`. An upload gets 400 if its
  `from_branch` is its own branch.
- Each upload that's accepted is a new run, even for a commit that has one. It's stored whole or not at all.
- Each team numbers its own runs and mutants, and never uses a number again. So an id means nothing
  without its team.
- An upload's `idempotency-key` gets the first reply for a day, even once its branch has gone on to another
  commit.
- An upload gets 400 if it has a NUL in an `old_path`, or in a text that's stored.
- `is_copy` is true only in the run that filled the mutant in.
- Deleting a run changes no other run's verdicts or copies. It doesn't join the runs on each side of it, so
  a mutant that it lacked still starts afresh after it.
- The verdicts that get a deletion refused include one that was given as `untriaged`. Another run has a
  verdict only if it's the very same one, and not if it was given again there.

**Moves**
- An `old_path` that's null, or is the file's `path`, changes nothing. It's no error if no parent has
  that file.
- A parent's mutant is the match of at most one in the new run. That's the one with its identity, if
  they match, or else the one whose path is first by bytes. The others get nothing from it, now or later.
- By rule 12, an `old_path` that was forgotten can't be sent in the next run. Delete that run, and upload
  it again.

**Verdicts**
- The reply to a verdict shows the mutant as it is by then.

**Runs that older builds stored**
- Those from before branches are on `main`.
- They keep the verdicts that they had, and pass them on, even where rule 3 or 8 would now choose otherwise.
  A late verdict obeys rule 8 among them too, unless the twins only grew in number in runs that had been
  deleted before the upgrade.

**Queries**
- Queries have random ids, and are listed oldest first.
- A query that can't run, or that tests `verdict` or `outcome` for a value that no survivor can
  have, is refused when it's saved.
- `contains`, `starts_with` and `like` ignore the case of ASCII letters. Other comparisons, and
  sorting, go by bytes. Ties are in the order of path and then line.
- `reviewer` and `marked_at` are null until a mutant is marked. A null sorts as the largest value.
  `note` is never null, so `note != ""` finds those that have one.
- `is_copy` sorts false before true.
- Results are 404 until their branch has a run. `branch` and `run` together get 400. An empty `?branch=`
  counts as none, as an empty `?run=` does.
- Later pages are of the same run as the first, and are 404 if it's been deleted. They get 400 if they
  ask for another run or branch.
- A page starts after the place that the last mutant of the page before had when it was shown. So a
  verdict that moves a mutant further down the sort can bring it up again. A `next` gets 400 if the
  query's sort has changed, and has that mutant's note in it if the sort is by `note`.

**Teams**
- An owner adds someone by their account's exact name. So anyone can find out whether a name has an account.
- A team always keeps an owner.
- When someone leaves, their private queries are deleted. Their shared queries and their verdicts stay.

**Limits**
- An upload can have 32 MiB, 100,000 mutants, and 4 MiB for one source. Any other body can have 64 KiB.
- A partial upload gets 413, and isn't stored, if its copies would take it over 100,000 mutants.
- A run has no limit in bytes, and partial uploads add up. A page of its mutants with about 128 MiB of
  code gets 507, until a smaller `limit` is asked for. So does a page of results with 512 MiB, and a
  sheet that's made in memory from a run with 768 MiB.
- In bytes, a `path` or an `old_path` can have 1,000, a commit, a branch or an operator 200, a note
  2,000, a filter 4,000 and a sort 200. A team's or a query's name, or a key's label, can have 100
  characters.
- A query gets 422 on a run whose longest `original` or `replacement` could take it over a billion
  steps for one mutant. A `contains` or a `like` costs the two texts' sizes multiplied together.
- A team can keep 10,000 runs and 1,000 keys, and each member 1,000 queries in it. Someone who's in
  100 teams that they started can't start another. Teams that others put them in don't count.
- An account or a key runs four requests at a time, and its others wait their turn. One gets 429 if
  its caller already has 100 open, and is given up on after waiting two minutes.
