# Reviews

## 2027-01-08, at df04e90
Two bugs, both of size. No tag was changed against SPEC.md, README.md or NOTES.md.

### What was tried
All on the built program:
- 2,000 drawn vocabularies with splits, loops, missing terms and sheets, with and without `--broaden`, against a new model.
- 2,000 drawn files of records, with nesting, namespaces, comments and mixed text. None was wrongly refused.
- 300 sheets full of odd ids, refs, labels and languages, handed back blank and filled, with commas and semicolons.
- Six encodings, entities, files cut short, doubled or inside one another, pipes, links as `--out`, and four updates to
  one folder at once.
- 200,000 terms with 500,000 records (72 s), one record with 200,000 tags (8 s), and a split into 100,000 terms (8 s).

### Bugs
**1. A records file over 1 GiB is refused as "out of memory", with memory to spare.** These are 500,000 records, the
number that README.md gives, each with 2 KB of description (1.08 GB):

    python3 -c 'print("<records>"); [print(f"<record id=\"{n}\"><note>", "tekst " * 350,
      "</note><subject ref=\"term:3\"/></record>") for n in range(500_000)]; print("</records>")' > tmp/big.xml
    tmp/main update example/vocabulary.xml tmp/big.xml --out tmp/big

- Right: 500,000 tags replaced. The file is sound, ElementTree reads it, and no limit on size is stated anywhere. Its
  first 490,000 records are updated in 64 s and 3.3 GB.
- Seen: exit 2 and no folder, with `ParseError: out of memory: line 1, column 0`. It had used 2 GB, of 21 that were free.
  A file of exactly 1 GiB is read, but then "couldn't be rewritten", with the same error.

**2. A large loop with retired terms in it makes a small update take 17 GB.** Take 20,000 labeled terms, n0 to n19999.
Each n*i* but n0 has n(*i* div 5) as its `broader`, and by mistake as its `narrower` too, as from an export that writes
the inverse link at the wrong end. Those whose number ends in 3 are deprecated. There are 100,000 records, each with
five refs drawn at random.

- Right: the queue that shows the curator this loop, at about the cost of the same update without the `narrower` links,
  which is 10 s and 0.4 GB. Finding such loops is the program's job, and README.md gives 2 to 4 GB for ten times the
  terms and five times the records.
- Seen: 54 s and 17 GB, for a queue of 6,001 items. Nothing larger was tried, since the machine has 23 GB.

### For the owner to decide
Each of these was seen, and follows a ticket, README.md or NOTES.md, but could hurt a user. The worst is first.

1. **A decision that names two terms gives just the last, without a warning.** In the example, an object may be both
   kinds of schaal, so the curator pastes `weegschaal <term:5>; dienschaal <term:6>` from queue.csv. It becomes only a
   dienschaal, counts as settled and leaves the queue. Two labels without URIs are refused. Should this be too?
2. **Cells beyond the last heading are dropped.** In a sheet that's edited as text, the unquoted decision `molen, water`
   gives the term molen. With one comma too many before it, a decision is ignored, and its row isn't named as unused.
3. **`--broaden` hides a mistyped `replaces`.** If a deprecated term's only successor misspells its URI, its tags move
   up and leave the queue, where they'd otherwise wait. The audit notes the typo as a deleted term, but README.md only
   warns of a hidden split.
4. **A `later` lasts one run.** Hand the next sheet back untouched with `--broaden`, and the tag moves up.
5. **A tag can move "up" to a narrower term.** A is retired and under B, B is replaced by C, and C is under A. Then A
   becomes C, and removes a tag that already had C. The queue only has C's link to a retired term.
6. **Names in another namespace are passed over.** A `<subject>` in an `<m:record>`, or a `dc:subject`, is neither
   updated nor queued. A tag with `m:ref` to a split term is linked by its text instead.
7. **A space in a language can make an ambiguous label seem clear.** If one term has the `altLabel` "bank" in `"nl"` and
   another in `"nl "`, a Dutch tag is linked to the first. That isn't a valid language, but the file isn't refused.
8. **Tags inside a `<subjects>` wrapper are never redundant,** since they count as qualified. No report says so.

The owner has already accepted these, which are still so: a mistyped `replaces` can hide a split, an id that Excel turns
into a date falls to the general row (even a `remove`), a misplaced `topConceptOf` can make a label seem clear, and an
object leaves its retired term's broader terms. NOTES.md's two open questions behave as it says.
