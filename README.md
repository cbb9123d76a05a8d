# Museum Thesaurus Cleanup

Audits a SKOS vocabulary in Dutch and English, and updates collection records to its current terms. It follows retired
terms to their replacements, removes tags that more specific ones imply, and leaves split or ambiguous terms for a
curator. Python's `xml.etree.ElementTree` reads and writes the XML, in a sandbox, and Stet makes the decisions.

## Running it
Building needs Python 3.11 or later and a C compiler. Keep the folder `tmp/main.foreign` beside the program.

    stet build
    tmp/main audit example/vocabulary.xml
    tmp/main update example/vocabulary.xml example/records.xml --out tmp/revised

`audit` lists loops, links to missing or retired terms, and labels that are missing, doubled, shared or without a
language. It exits with 1 if it finds any of those faults. Terms that were split or dropped are only notes.

    fault: broader loop: aardewerk <term:7> -> keramiek <term:8> -> aardewerk <term:7>
    note: split term: schaal <term:4> was split into weegschaal <term:5>; dienschaal <term:6>
    fault: missing label: dienschaal <term:6> has no preferred label in English
    6 current terms, 2 retired, 2 faults

`update` prints its totals and creates a folder, which has to be new or empty. The folder appears whole or not at all.

| File | What it has |
|-|-|
| records.xml | The revised records |
| queue.csv | Each problem that blocks a tag, and each of the audit's faults, with the most objects first. It names the first ten objects of each. |
| changes.csv | Every tag that was replaced, linked (given the URI that its label stood for), removed or queued, and why |

The curator settles an item by editing the records or the vocabulary, and runs `update` again. Either command exits
with 2 if it can't read an input or write its output. On 200,000 terms and 500,000 records with five tags each, an
update takes about 40 seconds and 3.5 GB of memory.

## The input files
**The vocabulary** is RDF/XML, as in [example/vocabulary.xml](example/vocabulary.xml). The program reads SKOS's
`prefLabel`, `altLabel`, `hiddenLabel`, `broader` and `narrower`. A term is retired if it's `owl:deprecated` or has a
successor, by its own `dcterms:isReplacedBy` or by another term's `dcterms:replaces`.

**The records** are `<record>` elements, as in [example/records.xml](example/records.xml). A tag is a `<subject>` in a
record, and names its term by `ref="URI"`, or else by a label as its text. [NOTES.md](NOTES.md) has the finer rules.

## What's proved
These hold for the decisions about the terms and tags that were read:
- If a tag is removed, the object keeps a tag that's at or under its term (or that term's replacement, if it's retired),
  and so under every broader term of it too.
- A tag is only removed for a kept tag that has the same term, or leads to it by broader links between current terms,
  none of which is on a loop.
- If any term that a tag was found to mean has several successors, or leads to one that has, the tag is left as it
  was. Otherwise it's only ever given a current term that all of those terms lead to.
- Following replacements always ends, even if they form a loop.
- Every tag that's left for the curator has its object listed under its problem in the queue, and the queue is in order
  of how many objects each item lists.

The proofs about loops rest on a numbering of the terms, which comes from a library and is checked on every run.

## What's checked on every run
Before anything is saved, the revised XML is read back, and has to have exactly the planned records and tags.

## What's only tested
- Reading the XML and its SKOS, finding a tag's terms by URI or label, and turning the decisions into edits.
- That every tag that can be replaced or removed is. Whole updates are compared with a slow, plain model.
- That the rest of a record comes through unchanged, and that no existing file is overwritten.
- The audit's findings, that a loop is shown in full, which objects a fault affects, and the text of the reports.
