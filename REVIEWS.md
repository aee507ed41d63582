# Reviews

## 2027-01-07, at e81849f, where the review below didn't look
**I found two bugs.** Both need unusual input. A is the ticket's source and mutant.

### Bugs
1. **A mutant on a blank line loses its verdict to a line that's inserted outside its surroundings.**
   - Input: upload `a.c` with the source `"p\nq\n\nr\ns\nt\n"`, and a mutant on line 3, which the desk
     accepts. Mark it equivalent. Upload the same mutant with the source `"p\nq\n\nr\ns\nx\nt\n"`.
   - Right answer: the same identity, still equivalent. NOTES.md says that its surroundings are its own line
     and the two on each side that aren't blank, so `x` is elsewhere, and SPEC.md and rule 1 apply.
     README.md calls this proved.
   - What it did: the identity went from `46e5b072…-0` to `2f946e88…-0`, and it's untriaged, with no warning.
     A line of spaces does the same. With `a < b` on line 3, the verdict stays.
   - It also counts as a twin of the same mutation on the next line of code. In the first source, mark one
     on line 4, and then upload one on each of lines 3 and 4. Both are untriaged.
2. **A verdict on an old run gets 500, and can't be given, if many files were renamed from one path.**
   - Input: upload A at `draft.c`. Then, for N from 0 to 49, send two partial uploads: A at `mN.c` with the
     `old_path` `draft.c`, and A at `draft.c` again. That's like starting each new file from a template,
     and naming it later. Send partial uploads with no files until there are 9,990 runs. Mark run 4's `m1.c`.
   - Right answer: 200, with that verdict on `m1.c` in run 4 and every later run (rule 3). No run has over
     51 mutants, and all of this is within the limits in NOTES.md.
   - What it did: 500, "this needs more CPU time than a request's limit of 250 ms", on each of three tries.
     The mutant stayed untriaged. It worked with 5,000 later runs, and failed with 6,000. With 600 renames,
     marking run 1's mutant already gets 500 at 1,201 runs.

### For the owner to decide
These are besides the 11 below, and the worst is first.

1. **A build of an older commit drops the verdicts on newer code.** Run 2 adds `b.c`, and it's marked. Build
   run 1's commit again, and then the next commit. `b.c` is untriaged, and deleting the old commit's run by
   then doesn't bring its verdict back. Builds that finish out of order are the same.
2. **Undoing an upload loses the verdicts that were given on it.** NOTES.md says to delete a run that forgot
   an `old_path`, and upload it again. A verdict that was given on that run is then gone, even in a file that
   didn't move, and nothing says so. If the new upload is the same and has the same `idempotency-key`, it
   gets 201, and no run is made.
3. **A sheet puts a `'` in the middle of code and notes.** `for(i=0;i<n;++i)` becomes `for(i=0;i<n;'++i)`,
   and `f(a,-b)` becomes `f(a,'-b)`. A note's later lines get one if they begin with `-` or `@`. That guards
   against formulas, but NOTES.md only mentions a `'` before a cell.
4. **Twins on one line swap verdicts if the build sends them in another order.** In `a < b && c < d`, the
   survivor was marked equivalent. Sent the other way round, the killed one is equivalent, and the survivor
   untriaged. An upload can't give a column, and only NOTES.md says to send them left to right.
5. **A partial run can have the wrong files.** If a branch's name is used again, it's filled in from that
   name's old run, even with `from_branch`. So it has files that `main` has deleted, and lacks new ones. If
   the team's trunk is `master`, a new branch that names no `from_branch` gets no copies and no verdicts.
6. **Two slips get a wrong list, and no error.** `?Branch=pr` or `?run_id=2` gets `main`'s latest results.
   A date means midnight in UTC, so `marked_at = 2027-01-07` and `marked_at <= 2027-01-07` both miss that
   day's verdicts. README.md doesn't say how to write a date.
7. **A large page of a run's mutants gets 500, below the 128 MiB that gets 507.** That took 109 MiB of C, or
   38 MiB of short quoted lines. The reply says to ask for less, and a smaller `limit` works.
8. **Someone can be put in a team that they can't just leave.** A stranger adds them as an owner, and leaves.
   They then get 409 until they make someone else its owner, and a team can't be deleted.

### What else I tried
All of it was over HTTP, on the built program and Postgres 15, and nothing else went wrong.
- Upgrades from two builds before branches, 5ed60e2 and 2a00e20, with 80 random histories each. They kept
  their verdicts, and after 30 more steps matched teams that had only used this build. Only the second
  had twins.
- Two copies of the program on one database, with 102 connections cut during 100 uploads and 300 verdicts.
  Retried by `idempotency-key`, each run was stored once, and every run had every verdict.
- Revoking a key and removing a member while they upload, 60 times, and removing or demoting an owner
  whose requests were waiting. A password change, a logout, odd account names, and repeats by a leaver.
- Runs of 100,000 mutants: 16 at once from one key, 24 at once from as many teams, 24 sheets at once, the
  longest filters on both engines with 15,000 verdicts, and an upload that took 150 s to send.
- Paging runs, queries, keys and members while deleting each page's last row, the limit of 10,000 runs, and
  malformed bodies, parameters and cursors.

I didn't try a database with another locale or encoding, since `stet run`'s role can't create one.

## 2027-01-07, at 782cb62, after `old_path`
**I found no bug.** The gaps below can hurt a user, so the owner should decide on them.

### What I tried
All of it was over HTTP, on the built program and Postgres 15.
- 270 random histories of 70 steps, with branches, partial runs, moves, twins, late verdicts and deleted
  runs, against a model of my own. 60 more without `old_path` got the same mutants and verdicts from the
  build before it.
- 2,700 random queries over odd text, numbers and times. The database and memory gave the same sheets,
  and a fifth of them were paged too. I also tried the longest and deepest filters.
- The limits of `old_path`, odd branch names, CR LF, a byte order mark, and README.md's sessions.
- No token, a stranger, a key and a reviewer on 15 of a team's routes. A revoked key, and a leaver's.
- One upload repeated eight times at once, two reviewers racing four uploads, a kill in the middle of an
  upload and its retry, and a database that the old build had written.
- Six moves in a row of 100,000 mutants in 1,000 files, at about 3 s each. A verdict through them took
  10 to 20 ms. Also 100,000 twins, 480,000 files, and a run with 832 MiB of code. The 507s came about where
  NOTES.md says, though a sheet that's made in memory already gets one at 736 MiB.

### For the owner to decide
The worst is first. Each follows the ticket or NOTES.md, and none gives a warning. A is the ticket's source
and mutant. Unless a case says otherwise, run 1 on `main` has A at `a.c`, marked equivalent.

1. **A pull request's verdict is lost if `main` moves the file first.** Upload A at `a.c` to `pr`, and mark
   it needs_test. Move it to `lib/a.c` on `main`, with `old_path`. Merge `pr` with A at `lib/a.c`. It's
   equivalent, the older verdict. It's needs_test only if the merge also sends `old_path`, though the
   merge's own diff shows no move. README.md and NOTES.md don't warn of this.
2. **A rebased pull request gets the file twice, and the real one is untriaged.** Move the file on `main`
   as in 1, with no verdict given on `pr`. Push A at `lib/a.c` to `pr`, partial and from `main`. The run has
   a copy of `a.c`, which is equivalent, and `lib/a.c` untriaged, though `main` has that very identity as
   equivalent. The same happens if a pull request moves a file twice and gives `main`'s path as `old_path`
   each time, or takes a move back. README.md only warns of a partial merge.
3. **A partial merge that doesn't repeat `old_path` costs the file its verdicts** (NOTES.md, question 1).
   Move A to `lib/a.c` on `pr`, and merge with A at `lib/a.c`, partial. `main` has a copy of `a.c`,
   equivalent, and `lib/a.c` untriaged. The next whole upload drops `a.c`, and the verdict with it, even
   if it does send `old_path`. The ticket says that the next upload needn't repeat it.
4. **A file that moves onto a path with the same mutant gets that one's verdict** (question 2). Run 1 has
   A at `v1.c`, equivalent, and at `v2.c`, needs_test. Move them to `v2.c` and `v3.c`. Now `v2.c` is
   needs_test and `v3.c` is untriaged, though both files only moved. In a swap, each gets the other's.
   If `v2.c` was untriaged, a file that moves over it becomes untriaged.
5. **Giving a copied file an `old_path` in a partial upload drops the original.** Send just A at `copy.c`,
   with the `old_path` `a.c`. The run has no `a.c`, and `copy.c` is equivalent. The ticket asks for that,
   but README.md's "the one that stayed keeps it" only holds if the upload lists that one too.
6. **A twin can get another's verdict,** in both ways that README.md names. When one went and another came
   in one upload, the first's verdict went to the second. A merge brought back a verdict that `main` had
   dropped when its twins went from two to one to two.
7. **A verdict is dropped for small changes.** A comment that's added just above A leaves it untriaged. So
   does a twin that's added below it, or one whole upload that leaves its file out.
8. **A verdict on an old run replaces one that was merged from newer code.** Mark A needs_test on `pr`, merge
   it, and then mark run 1's A ignored. `main` now has ignored.
9. **Deleting a merge's run stops a late verdict.** If A is then marked on the pull request, it stays as
   it was in `main`'s later runs.
10. **A partial merge leaves out a new file that it doesn't list,** so `main` shows none of its survivors.
11. **Someone who's been removed can still upload,** with a key that they made, until it's revoked. That
    becomes `main`'s latest run. An owner can also add anyone to a team, and so learn who has an account.
