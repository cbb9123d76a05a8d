# Museum Thesaurus Cleanup

A museum tags its objects with terms from a thesaurus, and each reorganization of that thesaurus leaves some tags out
of date. This command checks the thesaurus, which is a SKOS vocabulary in Dutch and English, and brings the collection's
records up to date with it. It follows retired terms to their replacements, and removes tags that more specific ones
imply. It leaves split or ambiguous terms to a curator, who settles them in a spreadsheet. It never changes its inputs.

Read [its limits](#limits) before you use it on a real collection.

## Building it
Run `stet build`, which needs Python 3.11 or later and a C compiler. That makes the program `tmp/main`, and the folder
`tmp/main.foreign`, which has to stay beside it. Python's `xml.etree.ElementTree` reads and writes the XML, in a sandbox.

## An example
Run these commands from the top of the project. They use a [vocabulary](example/vocabulary.xml) of eight terms, and the
[records](example/records.xml) of four objects.

**1. Audit the vocabulary.** A fault is something to mend, and a note only tells you what became of a term.

    $ tmp/main audit example/vocabulary.xml
    fault: broader loop: aardewerk <term:7> -> keramiek <term:8> -> aardewerk <term:7>
    note: split term: schaal <term:4> was split into weegschaal <term:5>; dienschaal <term:6>
    fault: missing label: dienschaal <term:6> has no preferred label in English
    6 current terms, 2 retired, 2 faults

**2. Update the records.** The faults needn't be mended first. The revised records and three reports go into a new
folder, and one of those says what happened to each tag.

    $ tmp/main update example/vocabulary.xml example/records.xml --out tmp/revised
    4 objects, 8 tags: 2 unchanged, 1 linked, 1 replaced, 1 removed, 3 queued
    4 items for the curator
    $ cat tmp/revised/changes.csv
    object,tag,action,detail
    SK-101,gebouw <term:1>,removed,gebouw <term:1> is implied by windmolen <term:2>
    SK-101,wiekenmolen <term:3>,replaced,windmolen <term:2>
    BK-202,schaal <term:4>,queued,item 1: split term
    BK-202,Windmill,linked,windmolen <term:2>
    BK-203,schaal <term:4>,queued,item 1: split term
    BK-204,schaal,queued,item 2: ambiguous label

**3. Fill in the sheet.** Only a person can tell whether a schaal is a pair of scales or a serving dish, so the curator
fills in the last column of tmp/revised/decisions.csv. In this filled copy, every `term:4` becomes a dienschaal, except
that BK-203 has to wait. The schaal of BK-204 becomes a weegschaal.

    $ cat example/filled.csv
    item,object,title,ref,label,language,decision
    1,,,term:4,schaal,,dienschaal
    1,BK-202,Schaal met molen,term:4,schaal,,
    1,BK-203,Koperen schaal,term:4,schaal,,later
    2,,,,schaal,,
    2,BK-204,Schaal uit een apotheek,,schaal,,weegschaal <term:5>

**4. Hand the sheet back,** with the records from the same folder. The new folder's sheet has only what's left.

    $ tmp/main update example/vocabulary.xml tmp/revised/records.xml --out tmp/settled --decisions example/filled.csv
    4 objects, 7 tags: 4 unchanged, 0 linked, 2 replaced, 0 removed, 1 queued
    3 items for the curator
    2 tags settled by the curator
    $ cat tmp/settled/changes.csv
    object,tag,action,detail
    BK-202,schaal <term:4>,replaced,dienschaal <term:6> (row 2)
    BK-203,schaal <term:4>,queued,item 1: split term
    BK-204,schaal,replaced,weegschaal <term:5> (row 6)

## The commands
    tmp/main audit VOCABULARY
    tmp/main update VOCABULARY RECORDS --out FOLDER [--decisions SHEET] [--broaden]

`audit` lists loops, links to missing or retired terms, and labels that are missing, doubled, shared or without a
language. It exits with 1 if it finds any of those faults. Terms that were split, dropped or deleted are only notes.

`update` prints its totals and creates a folder, which has to be new or empty. The folder appears whole or not at all.

| File | What it has |
|-|-|
| records.xml | The revised records |
| queue.csv | Each problem that blocks a tag, and each of the audit's faults, with the most objects first. It names the first ten objects of each. |
| changes.csv | Every tag that was replaced, linked (given the URI that its label stood for), removed or queued, and why |
| decisions.csv | The tags that are still queued, except [foreign ones](#the-input-files), for the curator to settle |

Either command exits with 2 if it can't read an input or write its output.

## Handing decisions back
The curator fills in the `decision` column of decisions.csv, and saves it as UTF-8, with commas or semicolons. Faults in
the vocabulary, and foreign tags, are still settled by editing the XML.

Tags are *alike* if they have the same `ref`, or have none and agree in label and language. Each set of alike tags has a
general row, without an object, and then a row for each of its objects. A row governs the queued tags that are alike to
it, except foreign ones, and an object's own row outranks the general one.

| Decision | What happens to the tag |
|-|-|
| `weegschaal <term:5>`, `<term:5>` or `weegschaal` | It gets that term, or its replacement, and then removes other tags or is removed under the usual rules. |
| `remove` | It goes, even if it's qualified. |
| `later` | It stays queued. |

Rows without a decision decide nothing. Any heading but `object`, `ref`, `label`, `language` and `decision` is ignored.
A settled tag's detail in changes.csv ends with its row, as in `(row 3)`. After the totals, `update` counts those tags,
and names each row whose decision governed none:

    3 tags settled by the curator
    row 5 wasn't used

`update` exits with 2, and writes nothing, if the sheet can't be read, lacks a column or has bad rows, all of which it
names. A row is bad if:
- Its term would itself be queued without `--broaden`.
- What stands before its closing `<URI>` is neither blank nor one label of the very term that the URI names. That may be
  of any kind or language, whatever its case and spacing. So a decision can't name two terms.
- Its object names several records, or an earlier row decides the same tags for the same object.
- It has a filled cell beyond the last heading or under a blank one, even if it has no decision.

## Moving tags up
With `--broaden`, a tag that's stuck at a retired term without a successor isn't queued, but moves up to that term's
broader term. If that's retired too, the tag goes on to its replacement, or moves up again. It's rewritten as a replaced
tag is, and then removes other tags or is removed under the usual rules. Its detail in changes.csv ends with
`(moved up)`, and a line follows the totals:

    2 tags moved up

A tag stays queued, under the same problem as without `--broaden`, if:
- A term that it has to move up from has no broader term, several or a missing one.
- It meets a split term, a missing successor or a replacement loop, or its way up goes in a circle.
- Its label is ambiguous.
- It would move along a broader loop, and then be removed or remove another tag.

A tag that a row of the sheet governs doesn't move up, even if the row says `later`.

## The input files
**The vocabulary** is RDF/XML, as in [example/vocabulary.xml](example/vocabulary.xml). The program reads SKOS's
`prefLabel`, `altLabel`, `hiddenLabel`, `broader`, `narrower`, `topConceptOf` and `hasTopConcept`. A term is retired if
it's `owl:deprecated` or has a successor, by its own `dcterms:isReplacedBy` or by another term's `dcterms:replaces`.
In a `broader`, `narrower`, `isReplacedBy` or `replaces`, each member of a nested `rdf:Bag`, `rdf:Seq` or `rdf:Alt`
counts as a link of its own.

Both commands refuse a vocabulary, and name the property as it's spelled, if:
- A property differs only in case from one that the program reads.
- One is called `isReplacedBy` or `replaces`, in any case, outside the dcterms namespace.
- A link has both an element and text that isn't blank directly inside it.

**The records** are `<record>` elements, as in [example/records.xml](example/records.xml). A tag is a `<subject>` in a
record, and names its term by `ref="URI"`, or else by a label as its text.

A tag is *foreign* if its `scheme`, trimmed, is neither blank nor the URI of a `skos:ConceptScheme` in the vocabulary,
and it has no `ref` to a current or retired term. So `<subject scheme="iconclass">molen</subject>` stays as it was, and
the queue has one `other scheme` item for all the foreign tags of that scheme.

[NOTES.md](NOTES.md) has the finer rules.

## Limits
Most of these come without a warning. Keep the original records, and read changes.csv before you load the new ones.

**A slip in the vocabulary can give a tag the wrong term.**
- A mistyped URI in `replaces` can hide a split, since it can't be told from a deleted term. If weegschaal replaces
  schaal `<t:4>` and dienschaal says `<t:44>`, every schaal becomes a weegschaal. If a deprecated term's only successor
  has the typo, `--broaden` moves its tags up. So check the audit's `deleted term` notes, which aren't in the queue. A
  typo that happens to name a described or labeled term gets no such note.
- A misspelling such as `isReplaceBy` is passed over, and so is text beside an `rdf:resource`. Either can hide a split.
- A `replaces` retires the old term even if that says that `owl:deprecated` is false. So a term that took over only a
  part of another gets all of its tags.
- An ambiguous label can seem clear. Labels in SKOS-XL aren't read, and one in the language `und`, or in `"nl "` with a
  space, doesn't match a Dutch tag. A `topConceptOf` or `hasTopConcept` at the wrong depth is ignored, so its concept is
  overlooked if nothing else makes it a term.
- Another thesaurus's concept counts as ours if the file describes it, even inside a `closeMatch`, so tags can get its URI.
- A tag can move "up" to a narrower term. If A is retired and under B, and B is replaced by C, which is under A, then A
  becomes C.

**A tag may not be treated as you expect.**
- A tag's `scheme` doesn't limit its match. If the vocabulary has one scheme for places and one for objects, a tag for
  the town of Huizen can get the term for houses.
- A tag has to be in its record's namespace. So `dc:subject` isn't a tag, and nor is a plain `<subject>` in an
  `<m:record>`. They're neither updated nor queued. Likewise `m:ref` isn't a `ref`, so such a tag goes by its text.
- Tags in a wrapper such as `<subjects>` are updated, but are never redundant.
- A tag's own wording isn't kept. Of two tags with the same term the first stays, even if the second is in another
  language or says "windmolen De Zwaan". A rewritten tag gets its term's label, even in the middle of a title.
- An object moves with its replaced tag, so it may no longer be found under the retired term's broader terms.
- In a later run, a tag that moved up along a loop is like any other. It can then remove a tag, or be removed.

**A sheet can settle a tag in a way that the curator didn't mean.** If an object's own row is missed, the general row
governs its tag, even if that says `remove`.
- A row is skipped in silence, and isn't named as unused, if it has semicolons in a sheet with commas, or if its whole
  line is in quotes.
- If `--decisions` is given twice, the whole first sheet is skipped in silence.
- A spreadsheet may turn an id such as MAR12 into a date. That row then names no object, so check the unused rows.
- A row for "record 1", which has no id, goes by position alone. In a new export, that may be another object.
- Tags with a placeholder such as `ref="0"` are all alike, whatever their text. Every row shows the first one's label,
  and a general decision overwrites them all.
- Tags such as `<subject uri="term:2"/>` and `<subject term="molen"/>` count as empty, and are all alike. A general
  `remove` deletes them, and changes.csv shows only blank tags.
- A `later` lasts for one run. Each new sheet is blank, so write it again to keep `--broaden` from moving the tag up.

**An empty `--out` folder loses its group,** and can lose that group's right to write. The curators may then be unable to
open it, while the default group of whoever ran the update can. Set its group and permissions after the update.

**Large or unusual files cost more, or are refused.**
- On 200,000 terms and 500,000 records with five tags each, an update takes about 45 seconds and 2 to 4 GB of memory, or
  65 seconds with a million decisions. If 2,000 terms share a label, 100,000 tags with it take up to 15 seconds or 1.7 GB.
- A file can be as large as memory allows. With long notes, 1.08 GB of records take about 70 seconds and 9 GB.
- A comment of several hundred MB is slow to read. A single comment or start tag of about 1 GiB or more is refused, and
  so are records whose elements are nested about 1,000 deep.
- An external DTD is never read, so a file is refused if it uses an entity that it doesn't define itself. So is one
  whose DOCTYPE has a parameter entity (`%name;`) or an unparsed one (`NDATA`).

## What's proved
The compiler proves these rules for every input. They begin once the files have been read, and mostly say what never
happens to a tag. Each rests on some jobs that are [only tested](#whats-only-tested).

- **No link is lost or made up.** Of the links that were read, every broader link counts, and so does every successor of
  a term, whichever end states it and in whatever order.
- **A split term is never replaced automatically.** If a tag may mean a term that was split, or one whose replacements
  lead to a split, it stays as it was unless the curator settles it.
- **A tag only gets a term that it leads to.** Unless the curator chose it, that's a current term, and every term that
  the tag may mean leads to it.
- **A tag only moves up with `--broaden`,** from a retired term with no successor and one broader term, and only if no
  row governs it.
- **Removing a redundant tag never hides an object.** It's still found under that tag's term, and under every broader
  one. This goes by the term that the tag has once it's replaced, moved up or settled.
- **A loop never justifies a removal.** A tag is only redundant if a kept tag has the same term, or leads to it by
  broader links that touch no loop. Neither tag needed a loop to move up in that run.
- **A foreign tag is never changed or removed,** and never causes a removal, whatever the sheet says.
- **The curator's word is followed.** A tag that would be queued, and isn't foreign, gets just what its object's row
  says, or else the general one. No row governs any other tag. No sheet is accepted if a decision's label and
  URI disagree, or if a filled cell was found without a heading.
- **The queue leaves nothing out.** It has one item for each problem that blocks a tag and each fault that the audit
  found, with the most objects first. An item counts each object that it affects once.
- **The audit finds every term that was read as deleted and without a label,** which is how a mistyped `replaces` shows.
- **Nothing is written but the output folder,** and only once the revised records have passed the checks below.

## What's checked on every run
- The revised XML is read back before anything is saved, and has to have exactly the planned records and tags.
- Everything outside the tags has to be as it was, and so do a kept tag's other attributes and its comments. This leaves
  out a removed tag's indentation, the width of the spacing directly in a record, the prefix that a name is written with,
  a tag's own namespace declarations, and where a tag stands among the other content.
- The proofs about loops rest on a numbering of the terms, which comes from a library and is checked.

## What's only tested
- Reading the options, the XML and the sheet is only tested. That includes which links a list gives, finding cells
  without a heading, and refusing miswritten files and other bad rows.
- So is what they mean: which URIs are current, retired or deleted terms, what their labels are, and when two labels
  match. For a row, it's which object it names, which tags are alike to it, and which term it stands for.
- So is that a tag is replaced, moved up or removed whenever it can be, and what text and language it then has.
- So is that the audit finds every loop and shows it in full, and that it finds the other faults.
- So is what the CSV files, the audit's report and the totals say.
- So is that the folder appears whole or not at all, and that no existing file is overwritten.

The tests compare audits and whole updates of generated collections with a slow, plain model (src/model.tests). Others
try miswritten vocabularies, awkward records and sheets, and a simulated disk that fails. The scripts in test/ give the
built program the example above, a large collection, large loops and files of over 1 GiB. Its memory is only measured by
hand, and slow/huge_records.py is run by hand too. No sheet has been through a real Excel.
