# Reviews

## 2027-01-08, at df04e90
Two bugs, both of size. No tag was changed against SPEC.md, README.md or NOTES.md.

### What was tried
All on the built program:
- 2,000 drawn vocabularies with splits, loops, missing terms and sheets, with and without `--broaden`, against a new model.
- 2,000 drawn files of records, with nesting, namespaces, comments and mixed text. None was wrongly refused.
- 300 sheets full of odd ids, refs, labels and languages, handed back blank and filled, with commas and semicolons.
- Six encodings, entities, files cut short, doubled or inside one another, pipes, links as `--out`, and four updates to
  one folder at once.
- 200,000 terms with 500,000 records (72 s), one record with 200,000 tags (8 s), and a split into 100,000 terms (8 s).

### Bugs
**1. A records file over 1 GiB is refused as "out of memory", with memory to spare.** These are 500,000 records, the
number that README.md gives, each with 2 KB of description (1.08 GB):

    python3 -c 'print("<records>"); [print(f"<record id=\"{n}\"><note>", "tekst " * 350,
      "</note><subject ref=\"term:3\"/></record>") for n in range(500_000)]; print("</records>")' > tmp/big.xml
    tmp/main update example/vocabulary.xml tmp/big.xml --out tmp/big

- Right: 500,000 tags replaced. The file is sound, ElementTree reads it, and no limit on size is stated anywhere. Its
  first 490,000 records are updated in 64 s and 3.3 GB.
- Seen: exit 2 and no folder, with `ParseError: out of memory: line 1, column 0`. It had used 2 GB, of 21 that were free.
  A file of exactly 1 GiB is read, but then "couldn't be rewritten", with the same error.

**2. A large loop with retired terms in it makes a small update take 17 GB.** Take 20,000 labeled terms, n0 to n19999.
Each n*i* but n0 has n(*i* div 5) as its `broader`, and by mistake as its `narrower` too, as from an export that writes
the inverse link at the wrong end. Those whose number ends in 3 are deprecated. There are 100,000 records, each with
five refs drawn at random.

- Right: the queue that shows the curator this loop, at about the cost of the same update without the `narrower` links,
  which is 10 s and 0.4 GB. Finding such loops is the program's job, and README.md gives 2 to 4 GB for ten times the
  terms and five times the records.
- Seen: 54 s and 17 GB, for a queue of 6,001 items. Nothing larger was tried, since the machine has 23 GB.

### For the owner to decide
Each of these was seen, and follows a ticket, README.md or NOTES.md, but could hurt a user. The worst is first.

1. **A decision that names two terms gives just the last, without a warning.** In the example, an object may be both
   kinds of schaal, so the curator pastes `weegschaal <term:5>; dienschaal <term:6>` from queue.csv. It becomes only a
   dienschaal, counts as settled and leaves the queue. Two labels without URIs are refused. Should this be too?
2. **Cells beyond the last heading are dropped.** In a sheet that's edited as text, the unquoted decision `molen, water`
   gives the term molen. With one comma too many before it, a decision is ignored, and its row isn't named as unused.
3. **`--broaden` hides a mistyped `replaces`.** If a deprecated term's only successor misspells its URI, its tags move
   up and leave the queue, where they'd otherwise wait. The audit notes the typo as a deleted term, but README.md only
   warns of a hidden split.
4. **A `later` lasts one run.** Hand the next sheet back untouched with `--broaden`, and the tag moves up.
5. **A tag can move "up" to a narrower term.** A is retired and under B, B is replaced by C, and C is under A. Then A
   becomes C, and removes a tag that already had C. The queue only has C's link to a retired term.
6. **Names in another namespace are passed over.** A `<subject>` in an `<m:record>`, or a `dc:subject`, is neither
   updated nor queued. A tag with `m:ref` to a split term is linked by its text instead.
7. **A space in a language can make an ambiguous label seem clear.** If one term has the `altLabel` "bank" in `"nl"` and
   another in `"nl "`, a Dutch tag is linked to the first. That isn't a valid language, but the file isn't refused.
8. **Tags inside a `<subjects>` wrapper are never redundant,** since they count as qualified. No report says so.

The owner has already accepted these, which are still so: a mistyped `replaces` can hide a split, an id that Excel turns
into a date falls to the general row (even a `remove`), a misplaced `topConceptOf` can make a label seem clear, and an
object leaves its retired term's broader terms. NOTES.md's two open questions behave as it says.

## 2027-01-08, second review, at b99dc23
Three more bugs, of which the first gives tags a wrong term. The code hasn't changed, so the two above are still open.

### What was tried
All on the built program, and where the first review didn't look:
- 600 drawn vocabularies, each written plainly and again as shuffled RDF/XML with relative URIs, entities, attributes,
  repeated links and quoted examples. Both gave the same records and totals, every loop had every link, and the reports
  agreed with one another.
- Updating each of those results again, which changed nothing. Using a sheet on the revised records instead of the
  originals differed in two, both with `--broaden` along a loop (case 8).
- Misspelled properties, mixed content, two schemes in one file, another thesaurus's concepts inside ours, SKOS-XL, DTD
  defaults, a hierarchy 100,000 deep, and stale or mangled sheets.
- Odd options, folder names and environments, an input that's replaced during a run, and runs that are killed. None left
  half a folder. If just Python's process is killed, or under `ulimit -f 200`, the program panics with exit 101, not 2.
- 50,000 terms in 42 languages with 40 notes each (39 s, 6 GB), 30 generations of terms with the same labels (17 s),
  100,000 terms with two parents each (14 s), and 40 images of 5 MB in attributes (11 s).

### Bugs
**1. A miswritten `isReplacedBy` hides a split, and nothing warns of it.** Change one letter in the example:

    sed '/isReplacedBy.*term:6/s/isReplacedBy/isreplacedBy/' example/vocabulary.xml > tmp/slip.xml
    tmp/main update tmp/slip.xml example/records.xml --out tmp/slip

Or spell it properly, but put this in place of schaal's two links:

    <dcterms:isReplacedBy>term:5 <rdf:Description rdf:about="term:6"/></dcterms:isReplacedBy>

- Right: the file is refused, or BK-202 and BK-203 stay queued. README.md says that vocabularies with miswritten links
  "have to be refused or read as they were meant", and SPEC.md that a split term is never replaced automatically. Dublin
  Core has no `isreplacedBy`, and the second file isn't valid RDF/XML. The accepted exceptions are a mistyped URI in
  `replaces` and text beside an `rdf:resource`, and these are neither.
- Seen: exit 0, and both objects become a weegschaal, or with the second file a dienschaal. The audit has no fault or
  note about schaal at all.

**2. An empty `--out` folder loses its group, and that group's right to write.** With a umask of 022:

    mkdir tmp/shared; chgrp staff tmp/shared; chmod 2770 tmp/shared
    tmp/main update example/vocabulary.xml example/records.xml --out tmp/shared

- Right: the folder stays `drwxrws--- root staff`, or is refused. README.md allows an empty folder, and this is how one
  is set up for just the curators, who have to fill in its sheet.
- Seen: exit 0, and it's `drwxr-x--- root root`. By those permissions the curators can't open it, and the default group
  of whoever ran the update can read the records.

**3. Commenting out most of a large export takes minutes.** This has one record, and 150,000 more in a comment (310 MiB),
as someone might leave it for a quick trial:

    python3 -c 'r = "<record><note>" + "tekst " * 350 + "</note><subject ref=\"term:3\"/></record>\n"; print(
      "<records>", r, "<!--", r * 150_000, "--></records>")' > tmp/trial.xml
    tmp/main update example/vocabulary.xml tmp/trial.xml --out tmp/trial

- Right: seconds. Updating all 150,001 records takes 13 s, and ElementTree reads this file in 1.2 s.
- Seen: the right answer after 159 s. A comment of 98 MiB takes 22 s, so only very large files suffer.

### For the owner to decide
Each of these was seen. None is clearly against the rules, but each could hurt a user. The worst is first.

1. **A tag's `scheme` doesn't limit its match.** Say the file has a scheme for places and one for objects, and only the
   latter has "huizen", retired for "woningen". Then `<subject scheme="s:plaatsen">Huizen</subject>`, the town, becomes
   woningen. Likewise an AAT concept that's described inside a `closeMatch` counts as ours, and tags get its URI.
2. **The sheet can show an object with another object's label.** If molen, kerk and weegschaal all have the placeholder
   `ref="0"`, every row says molen, as the ticket asks. A general `windmolen` then overwrites all three.
3. **"The tag is empty" is said of tags that aren't.** `<subject uri="term:2"/>` and `<subject term="molen"/>` are alike
   to `<subject/>`. A general `remove` deletes them all, and changes.csv shows only blank tags.
4. **A filled row can be skipped without being named as unused,** so that a general `remove` takes its tag. That happens
   if it has semicolons in a sheet with commas, or if its whole line is in quotes. Given `--decisions` twice, `update`
   silently skips the whole first sheet.
5. **What stands before a decision's `<URI>` isn't checked.** `weegschaal <term:6>` gives dienschaal, and
   `later <term:7>` gives aardewerk.
6. **Other ways of stating links and labels are passed over.** A second successor in `dc:isReplacedBy` hides a split, as
   in bug 1. With `https` in the dcterms namespace, `--broaden` moves a split term's tags up. A second "bank" in SKOS-XL,
   or in the language `und`, doesn't stop a Dutch tag from being linked to the first.
7. **`replaces` outweighs `owl:deprecated` false.** If weegschaal took over only part of schaal, and schaal says that it's
   still current, every schaal becomes a weegschaal. The audit doesn't note the conflict.
8. **Over two runs, a move along a loop can lead to a removal.** Say unster moves up along a loop to weegschaal, and the
   curator then settles the object's other tag as instrument, which is above that. It's removed as redundant. One run
   with the same sheet keeps it, and queues unster. This bears on NOTES.md's second open question.
9. **A row for "record 1" goes by position alone.** If a new export has another schaal first, that one gets the
   decision, though the row's title is different.
10. **Wording goes with a tag.** Of a Dutch and an English tag for one term, only the first stays. A bare `ref` removes a
    later "windmolen De Zwaan" with the same `ref`. A tag inside a title turns "Twee wiekenmolens" into "Twee windmolen".
