# Notes

## Open questions about the spec
None.

## Rules that must always hold
1. Lines elsewhere in a file never change a mutant's fingerprint, even if its own line is blank. So they
   never change its identity, unless they add or remove a twin above it. Twins are mutants whose
   identities differ only in their order.
2. No two mutants of one run share an identity.
3. My verdict follows its mutant into the runs that come from its run, except as in rule 8 or where
   another verdict wins, and lands on at most one mutant in each, whatever was moved or copied.
4. A mutant that matches nothing in either of its run's parents, at its path or at its file's
   `old_path`, starts untriaged.
5. A saved query returns the same mutants whether it runs in the database or on rows in memory.
6. Nobody outside my team sees or changes our runs, verdicts or queries, and nobody else sees a
   query of mine until I share it. No count, order, id or refusal gives any of them away.
7. A build machine's key can only upload runs, only to its own team, and only until it's revoked.
8. When a run has another number of identical mutants than one of its parents, at their path and at any
   `old_path`, none of them gets a verdict from that parent. The other parent may still give them one,
   even an old one.
9. Giving a verdict to a mutant that I've already been shown never gets my next page refused, and never
   makes me miss another mutant.
10. Nothing that's uploaded or marked on one branch shows on another, unless that one took from it,
    directly or through others.
11. A partial upload gives the same mutants and verdicts as if it had sent the other files unchanged,
    apart from those that it gives as an `old_path`. The exception is a verdict that its parents offer
    both to a copy and to a mutant that was sent, as "Moves" says.
12. A team that never sends `branch`, `from_branch` or `is_partial` has one line of history, in which
    each run takes its verdicts from the team's last upload.
13. A file that has only moved, and says so by `old_path`, keeps its verdicts, with their notes,
    reviewers and times. The exception is a mutant that has a match at its new `path`. That comes first,
    even when two files swap names.
14. A team that never sends `old_path` only has its mutants matched by their identities.
15. An upload or a deletion that's refused changes no run and no verdict.

## Other rules
**Identities**
- The original and the replaced code, with whitespace normalized, count as part of the operator. So a
  mutant whose code differs starts untriaged.
- The build sends the text of each mutated file. A mutant's surroundings are its own line, even if that's
  blank, and the two lines on each side that aren't. "Elsewhere" is anywhere outside those.
- Normalizing trims a line, and turns each run of whitespace into one space. So `a<b` isn't `a < b`.
- A line ends with LF or CR LF, and not with a CR alone.
- A path is compared exactly as it's sent, so the mutants of a renamed file start untriaged unless it
  has an `old_path`.
- Identical mutants on one line are in the order that they were sent, so send them left to right.
- Near the top or bottom of a file, the end of the file is part of the surroundings. A line that's
  added there changes the identity of a mutant that had fewer than two lines of code on that side.

**Runs**
- A run has up to two parents, which are fixed when it's uploaded: the latest run of its own branch,
  and the latest of `from_branch`. If its branch has no runs and `from_branch` isn't sent, its parent
  is the latest on `main`, and it still shows a null `from_branch`. A branch without runs supplies no
  parent, and no error.
- A branch is only a name, which is compared exactly. One that's used again goes on from its old runs,
  and one whose runs have all been deleted is new again.
- An upload gets 400 if its `from_branch` is its own branch. Runs from before branches are on `main`.
- A mutant that's missing from both parents comes back untriaged. So an upload that leaves files out,
  and doesn't say `is_partial`, does that to their mutants in its branch's next run.
- Each upload that's accepted is a new run, even for a commit that has one. It's stored whole or not at
  all. A `commit` is compared exactly.
- Each team numbers its own runs and mutants, and never uses a number again. So an id means nothing
  without its team, and no gap counts another team's uploads.
- A repeat of an upload, by its `idempotency-key`, gets the first reply for a day, even once the run
  is gone or its branch has gone on to another commit.
- An upload is refused if it repeats a path, has a line past the end of its source, or has a NUL in
  a text that's stored. Sources aren't stored.
- Deleting a run changes no other run's verdicts or copies. Deleting a branch's latest makes the one
  before it the latest again, which is how to undo a bad upload. Deleting any other doesn't join the
  runs on each side of it, so a mutant that it lacked still starts afresh after it.
- The verdicts that get a deletion refused include one that was given as `untriaged`. Another run has a
  verdict only if it's the very same one, and not if it was given again there.

**Partial runs**
- A partial upload has all the mutants of each file that it lists, so a file with none is dropped. The
  other files' are copied from the parent on its own branch, or else from its only parent, if any. A
  file that it gives as an `old_path` isn't copied.
- A copy keeps its identity, file, line, code and outcome. It gets an id and a verdict, and is counted,
  as if it had been sent, but for rule 11's exception. `is_copy` is true only in the run that filled it in.

**Moves**
- An `old_path` that's null, or is the file's `path`, changes nothing. It's no error if no parent has
  that file. One with a NUL gets 400, as a path does.
- A mutant that has no match in a parent, even if that's because of its twins, is looked for there as if
  its file had the old path. Its twins in its own file are counted against those at the old path. What's
  found is a match like any other, so a late verdict passes a move, even one in a deleted run.
- A match at a mutant's own path comes first, even if it's untriaged. So an `old_path` that was
  forgotten can't be sent in the next run. Delete that run, and upload it again. If it has verdicts
  that no other run has, that takes `?force=true`, and loses them.
- A mutant's `file` and `identity` come from `path` alone.
- A parent's mutant is the match of at most one in the new run. That's the one with its identity, if
  they match, or else the one whose path is first by bytes. The others get nothing from it, now or later.
- If the two parents offer one verdict to two mutants, and just one is a copy, the one that was sent comes
  first. If both are copies or neither is, the one that has it from its own branch does. The first gets it,
  unless it takes a later one. Whichever loses it gets what its remaining parent offers, if no other
  mutant takes that.
- A late verdict chooses the same way, and only goes on from the mutant that got it. The one that loses
  keeps what it had. A copy does get it if the mutant that was sent isn't offered it, because that one has
  its own, or because its run or its parent on the other branch has been deleted.
- Stored runs in which a copy took a verdict from a mutant that was sent keep their verdicts.

**Verdicts**
- A mutant is matched in each parent separately. If both matches have a verdict, the one that was given
  last wins, with its note, reviewer and time. Marking a mutant `untriaged` counts as giving one.
- A verdict goes forward through those matches, onto any branch and into runs that are already there,
  where it replaces what they inherited. It never goes back. It stops at a run where the mutant was
  given a verdict of its own, though it may get past that by way of another branch.
- A verdict passes a deleted run within a branch, unless the mutant was given its own there. It doesn't
  cross from a parent on one branch to a child on another once either of them has been deleted.
- Twins are counted whatever their outcomes, and a mutant with no twin is a group of one. If a group
  has another size than in a parent, none of it has a match there. So it gets no verdict, note, reviewer
  or time from that parent, now or later, and the old ones don't come back that way with the old size.
  If the size is the same, verdicts go by order. At an `old_path`, the sizes are compared again.
- Runs that were stored before that rule keep the verdicts that they had, right or wrong, and pass them
  on. A late verdict stops at a change of size among them too, unless the group only grew in runs that
  had been deleted by then.
- A verdict is carried whatever the outcome, so it outlasts a run in which its mutant was killed.
- A new verdict replaces the old one and its note. If two reviewers mark one mutant, the last wins.
  The reply shows the mutant as it is by then.

**Queries**
- A query's id is random, so that no gap shows a private one. They're listed oldest first.
- A query that can't run, or that tests `verdict` or `outcome` for a value that no survivor can
  have, is refused when it's saved.
- `contains`, `starts_with` and `like` ignore the case of ASCII letters. Other comparisons, and
  sorting, go by bytes. Ties are in the order of path and then line.
- `reviewer` and `marked_at` are null until a mutant is marked. A null sorts as the largest value.
  `note` is never null, so `note != ""` finds those that have one.
- `is_copy` sorts false before true.
- Results are of `main` unless `branch` or `run` is given, and are 404 until that branch has a run. Both
  together get 400. An empty `?branch=` counts as none, as an empty `?run=` does.
- Later pages are of the same run as the first, and are 404 if it's been deleted. They get 400 if they
  ask for another run or branch.
- A page starts after the place that the last mutant of the page before had when it was shown. So a
  verdict that moves a mutant further down the sort can bring it up again. A `next` gets 400 if the
  query's sort has changed, and has that mutant's note in it if the sort is by `note`.
- In a sheet, a cell that a spreadsheet would run or convert, such as `== 3`, has a `'` before it.

**Teams**
- Anyone may sign up.
- An owner adds someone by their account's exact name, without asking them. They can leave. So
  anyone can find out whether a name has an account.
- A team always keeps an owner.
- When someone leaves, their private queries are deleted. Their shared queries, their verdicts and
  the keys that they made stay. Those keys go on working until an owner revokes them.

**Limits**
- There are no quotas. Nothing limits a team's bytes, or how many accounts someone has.
- An upload can have 32 MiB, 100,000 mutants, and 4 MiB for one source. Any other body can have 64 KiB.
- A partial upload gets 413, and isn't stored, if its copies would take it over 100,000 mutants.
- A run has no limit in bytes, and partial uploads add up. A page of its mutants with about 128 MiB of
  code gets 507, until a smaller `limit` is asked for. So does a page of results with 512 MiB, and a
  sheet that's made in memory from a run with 768 MiB.
- In bytes, a `path` or an `old_path` can have 1,000, a commit, a branch or an operator 200, a note
  2,000, a filter 4,000 and a sort 200. A team's or a query's name, or a key's label, can have 100
  characters.
- A query gets 422 on a run whose longest `original` or `replacement` could take it over a billion
  steps for one mutant. A `contains` or a `like` costs the two texts' sizes multiplied together.
- A team can keep 10,000 runs and 1,000 keys, and each member 1,000 queries in it. Someone who's in
  100 teams that they started can't start another. Teams that others put them in don't count.
- An account or a key runs four requests at a time, and its others wait their turn. One gets 429 if
  its caller already has 100 open, and is given up on after waiting two minutes.
