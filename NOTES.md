# Notes

## Open questions
- **What do the museum's records look like?** SPEC.md names no format. The program takes `<record id="…">` elements
  with `<subject>` tags, which name a term by URI or by label. An export in another shape has to be converted first.
- **How does the thesaurus mark a retired term?** SKOS has no way of its own, so the program takes the usual ones:
  `owl:deprecated`, `dcterms:isReplacedBy` and `dcterms:replaces`.
- **Should an object stay under the broader terms of a retired term?** It doesn't: it moves with its tag, to wherever
  the successor stands. A broader tag that only the retired term implied is kept.

## Rules that always hold
1. Removing a redundant tag never stops an object from being found under that broader term.
2. A term with several successors is never replaced automatically, and nor is a label that could mean several terms.
3. A loop is never used to justify a removal.
4. Every loop is shown in full.
5. Every tag that can't be brought up to date stays as it was, and is in the queue, which has the most objects first.
6. Nothing in a record changes but its tags, and no file of mine is overwritten.
