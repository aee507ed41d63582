# Notes

## Open questions about the spec
1. **What if the lines that are inserted or deleted are an exact copy of a mutant's surroundings?**
   The spec says that lines elsewhere never change an identity, and also that an identity has the
   mutant's order among identical neighbours. Both can't hold when a copy, with the same mutant in
   it, comes or goes *above* the original. The desk goes by the order, so the first copy in the file
   always has the first identity, and its verdict. A copy below changes nothing.
2. **Is "its operator" only the operator's name?** One operator often makes several mutants of one
   line, such as `<` to `<=` and `<` to `>=`. If only their order told them apart, a run that lacked
   one would hand its "equivalent" to the other. So the original and the replaced code, with
   whitespace normalized, count as part of the operator. A mutant whose code differs starts untriaged.
3. **Where do the surrounding lines come from, and how many are there?** The spec's upload doesn't
   have them, so the build also sends the text of each mutated file. They are the mutant's own line
   and the two lines on each side that aren't blank. "Elsewhere" is anywhere outside those.
4. **Which run is "the earlier run"?** It's the one that the team uploaded last, since the desk isn't
   told how commits are related. So a team is one line of history of one code base, and a mutant
   that's missing from one run comes back untriaged.

## Rules that must always hold
1. Inserting or deleting lines elsewhere in a file never changes a mutant's identity.
2. No two mutants of one run share an identity.
3. My verdict follows its mutant into later runs, and lands on at most one mutant in each.
4. A mutant whose identity matches nothing in the earlier run starts untriaged.
5. A saved query returns the same mutants whether it runs in the database or on rows in memory.
6. Nobody outside my team sees or changes our runs, verdicts or queries, and nobody else sees a
   query of mine until I share it.
7. A build machine's key can only upload runs, only to its own team, and only until it's revoked.
