# Notes

## Rules that always hold
1. Whatever the sheet says, removing a redundant tag never stops an object from being found under that broader term.
2. A term with several successors is never replaced automatically, and nor is a label that could mean several terms.
   Such a label is never linked either. That holds however the terms' links, types or languages are written under
   README.md's rules and those below.
3. Every loop is shown in full, and none is ever used to justify a removal.
4. A tag that can't be brought up to date stays as it was, and is in the queue, which has the most objects first. There
   are just two exceptions:
   - If a row of the sheet governs it, it only changes as that row says, and changes.csv then names the row.
   - If none does, it may move up, but only with `--broaden`, and only to a current term that its old term leads to by
     broader links and replacements. Then changes.csv says that it moved.
5. A foreign tag is never changed or removed, and never causes a removal.
6. Nothing in a record changes but its tags, and no existing file is overwritten.
7. The audit shows every term that's known only from `replaces` links and has no label.
8. Whatever `update` wrote in the sheet reads back as it was meant, and a sheet that's handed back unfilled gives the
   same files as no sheet.
9. No sheet is accepted with a filled cell that has no heading, or a decision whose label and URI disagree.
10. A file's size alone never gets it refused while there's memory for it.

## Other rules
**The vocabulary**
- A term needn't have the type `skos:Concept`. Anything is one that has its own `broader`, `narrower`, `topConceptOf`,
  `isReplacedBy`, `replaces` or `owl:deprecated`. So is anything that a `hasTopConcept` names, if it has a label of any
  kind that isn't blank. Schemes and collections are never terms.
- A term needs a URI, and a vocabulary needs a term, or the file is refused.
- A `replaces` has to name the old term by its URI, or the file is refused. If a concept writes that as text, it has to
  be a described term's URI, or a whole one, with a scheme and no spaces.
- A file is refused if a concept stands where RDF/XML expects a property, or a link or a label where it expects a node.
  README.md's limits give the one exception.
- A file is refused if a term's label is a link or has markup, unless that's `rdf:parseType="Literal"`, or its
  `owl:deprecated` isn't true, false, 1, 0 or blank. A blank one counts as false.
- A miswritten property gets the file refused whatever it describes, and as an attribute too, but not inside
  `rdf:parseType="Literal"`. The case of its namespace counts as well.
- A `topConceptOf` or `hasTopConcept` counts as a link, so one with both text and an element is refused.
- A link counts whichever end states it. A scheme or a collection in a link stands as a missing term, even if a term
  `replaces` it, so a tag that names one is queued.
- An empty `broader` or `narrower` is no link. One that says something other than a URI leads to a missing term, and so
  does such an `isReplacedBy`, or an empty one.
- A list's members are its `rdf:li`s and numbered ones such as `rdf:_2`, in the file's order. Each is read or refused as
  the link itself would be, so it may be a list again.
- A list that's empty, has its own URI or isn't inside the link is what the link leads to, and its members don't count.
  One that has text or another namespace's `li` among its members counts beside them, so that no split is hidden.
- Under an `xml:base`, `rdf:resource=""` is a link to that base, as in RDF.
- A term that the vocabulary no longer describes still counts as retired if another term `replaces` it, and has any
  labels that the file still gives it. If it has none, or only blank ones, the audit notes it, even if other links lead
  to it too. That note comes just before its "split term" note, if it has one.
- A term has several successors, or several broader terms, even if some of them are missing, retired or collections. One
  that's stated twice counts once.
- A split blocks a tag even if its branches join again.
- Loops that share a term are shown as one.
- A loop that only closes through a replacement or a miswritten link isn't one. So if A is under a retired term whose
  successor is under A, the successor can remove A. The bad link is reported as a fault.
- A retired term's labels aren't audited, and nor are its broader links unless they form a loop.

**Languages, in both input files**
- A region doesn't change the language, so nl-BE is Dutch. But en-GB and en-US may each have a preferred label.
- Whatever the case, `_` in a language counts as `-`, `dut` and `nld` as `nl`, and `eng` as `en`, with or without a
  region. Matching, the audit and the reports go as if the usual code had been written.

**Tags**
- A `scheme` is trimmed of any kind of space, and its case counts. A URI is only one of the vocabulary's schemes if it
  has the type `skos:ConceptScheme`, and not just because an `inScheme` or a `topConceptOf` names it.
- A `ref` decides, whatever the text says. If it's unknown the tag is queued, and if it's current the tag isn't
  rewritten. A blank `ref` counts as none.
- A label matches any kind of label of any term, retired or not, whatever its case and spacing. Accents count. If the
  tag has or inherits an `xml:lang`, labels in other languages don't match.
- A label that matches several terms is ambiguous, unless they all come to the same term or the same problem.
- A rewritten tag's text becomes a preferred label of its term: the one that it already matches, or the one in its
  language, or else in Dutch, English or any other. A tag without text gets none, and the text stays if the term has no
  preferred label.
- A tag's `xml:lang` keeps its spelling, unless its new label is in another language. Then it gets that label's usual
  code, in lower case, as in `nl-be`.
- Terms are replaced before redundant tags are removed. So a broader tag that only the retired term implied is kept.
- No term implies another by a link into, out of or inside a loop, or by one with a retired or missing term at either
  end.
- A queued tag is never redundant, and never causes a removal. Nor is a qualified one, though it's updated: that's a tag
  with another attribute (such as `certainty="low"`, or any `scheme`) or a comment, or one that's deeper than directly
  in its record.

**Moving up**
- Whether a label is ambiguous is decided first. So it stays queued even if all of its terms would move up to the same one.
- A tag whose way up takes a link inside a broader loop moves last, in its record's order. It stays queued if its new
  term is the same as, implies or is implied by that of a tag that's kept, unless either is qualified. A link that only
  leads into a loop doesn't hold a tag back.

**The records file**
- Each `<record>` is one object, even if ids repeat. One without an id is called by its position, as in "record 2".
- A tag belongs to the nearest record around it.
- A `<subject>` with an element inside it is refused. So is a file without records, unless its root is `<records>`.
- Comments, prefixes and indentation are kept, but not every byte: the output is UTF-8, entities and CDATA are
  written out, a DOCTYPE keeps only its reference, and ElementTree lays out each tag's attributes in its own way. If a
  namespace has two prefixes, its names all get one of them.
- A removed tag takes its indentation with it, unless that's the only space between its neighbors. The comments inside
  it go too. The element around it stays, even if it's left empty.

**The sheet**
- A `<title>` is found as a tag is, so `dc:title` isn't one. Its text includes that of elements inside it.
- The `language` column shows the usual code with its region, as in `nl-be`. Spaces around an `xml:lang` don't keep two
  tags from being alike.
- Case counts in a heading, an object and a ref. A sheet that has a needed heading twice is refused.
- Cells that a row leaves off are blank. A stray quote gets the sheet refused.
- Of a row's filled cells without a heading, the error shows the first.
- Cells are trimmed of any kind of space, except that a `ref` keeps a no-break space, as it does in a tag.
- The ' that guards a cell is taken off when it's read, so `'007` and `007` are the same object. A decision is read as
  it was typed, so `'40-'45` keeps both of its apostrophes.
- A term that's labeled "remove" or "later" has to be named by its `<URI>`.
- A row without a decision doesn't make a later one for the same tags bad.
- A `later` that governs a tag counts as used. That tag isn't settled, so changes.csv doesn't name the row.

**The command**
- If `update` can't print its totals, it exits with 2, though its folder is complete.

**The queue**
- A problem that blocks a tag affects the objects with such a tag. A bad broader link or a broader loop affects every
  object at or below it, and a bad label those that have its term. Those are counted in the revised records, where a
  queued tag has no term yet.
- A fault is queued even if it affects no object. A split or dropped term isn't.
- In a tie, problems that block tags come first, in the order of the records.
- The CSV files are for a spreadsheet: UTF-8 with commas, and a ' before a cell that it would run or take for a number.
