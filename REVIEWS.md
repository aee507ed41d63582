# Reviews

## 2027-01-07, at 782cb62, after `old_path`
**I found no bug.** The gaps below can hurt a user, so the owner should decide on them.

### What I tried
All of it was over HTTP, on the built program and Postgres 15.
- 270 random histories of 70 steps, with branches, partial runs, moves, twins, late verdicts and deleted
  runs, against a model of my own. 60 more without `old_path` got the same mutants and verdicts from the
  build before it.
- 2,700 random queries over odd text, numbers and times. The database and memory gave the same sheets,
  and a fifth of them were paged too. I also tried the longest and deepest filters.
- The limits of `old_path`, odd branch names, CR LF, a byte order mark, and README.md's sessions.
- No token, a stranger, a key and a reviewer on 15 of a team's routes. A revoked key, and a leaver's.
- One upload repeated eight times at once, two reviewers racing four uploads, a kill in the middle of an
  upload and its retry, and a database that the old build had written.
- Six moves in a row of 100,000 mutants in 1,000 files, at about 3 s each. A verdict through them took
  10 to 20 ms. Also 100,000 twins, 480,000 files, and a run with 832 MiB of code. The 507s came about where
  NOTES.md says, though a sheet that's made in memory already gets one at 736 MiB.

### For the owner to decide
The worst is first. Each follows the ticket or NOTES.md, and none gives a warning. A is the ticket's source
and mutant. Unless a case says otherwise, run 1 on `main` has A at `a.c`, marked equivalent.

1. **A pull request's verdict is lost if `main` moves the file first.** Upload A at `a.c` to `pr`, and mark
   it needs_test. Move it to `lib/a.c` on `main`, with `old_path`. Merge `pr` with A at `lib/a.c`. It's
   equivalent, the older verdict. It's needs_test only if the merge also sends `old_path`, though the
   merge's own diff shows no move. README.md and NOTES.md don't warn of this.
2. **A rebased pull request gets the file twice, and the real one is untriaged.** Move the file on `main`
   as in 1, with no verdict given on `pr`. Push A at `lib/a.c` to `pr`, partial and from `main`. The run has
   a copy of `a.c`, which is equivalent, and `lib/a.c` untriaged, though `main` has that very identity as
   equivalent. The same happens if a pull request moves a file twice and gives `main`'s path as `old_path`
   each time, or takes a move back. README.md only warns of a partial merge.
3. **A partial merge that doesn't repeat `old_path` costs the file its verdicts** (NOTES.md, question 1).
   Move A to `lib/a.c` on `pr`, and merge with A at `lib/a.c`, partial. `main` has a copy of `a.c`,
   equivalent, and `lib/a.c` untriaged. The next whole upload drops `a.c`, and the verdict with it, even
   if it does send `old_path`. The ticket says that the next upload needn't repeat it.
4. **A file that moves onto a path with the same mutant gets that one's verdict** (question 2). Run 1 has
   A at `v1.c`, equivalent, and at `v2.c`, needs_test. Move them to `v2.c` and `v3.c`. Now `v2.c` is
   needs_test and `v3.c` is untriaged, though both files only moved. In a swap, each gets the other's.
   If `v2.c` was untriaged, a file that moves over it becomes untriaged.
5. **Giving a copied file an `old_path` in a partial upload drops the original.** Send just A at `copy.c`,
   with the `old_path` `a.c`. The run has no `a.c`, and `copy.c` is equivalent. The ticket asks for that,
   but README.md's "the one that stayed keeps it" only holds if the upload lists that one too.
6. **A twin can get another's verdict,** in both ways that README.md names. When one went and another came
   in one upload, the first's verdict went to the second. A merge brought back a verdict that `main` had
   dropped when its twins went from two to one to two.
7. **A verdict is dropped for small changes.** A comment that's added just above A leaves it untriaged. So
   does a twin that's added below it, or one whole upload that leaves its file out.
8. **A verdict on an old run replaces one that was merged from newer code.** Mark A needs_test on `pr`, merge
   it, and then mark run 1's A ignored. `main` now has ignored.
9. **Deleting a merge's run stops a late verdict.** If A is then marked on the pull request, it stays as
   it was in `main`'s later runs.
10. **A partial merge leaves out a new file that it doesn't list,** so `main` shows none of its survivors.
11. **Someone who's been removed can still upload,** with a key that they made, until it's revoked. That
    becomes `main`'s latest run. An owner can also add anyone to a team, and so learn who has an account.
