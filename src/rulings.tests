import ./samples { vocabulary_of }

const dishes = "a nl=bord en=plate nl~remove; b nl=kom nl~plate; old nl=nap >b; split >a >b"

fn rulings_of(ids: [Str], lines: [Str]) -> Rulings {
  filled = sheet.parse("object,ref,label,language,decision\n{lines.join("\n")}")
  Rulings(vocabulary_of(dishes), ids.map(id => Record { id, tags: [] }), filled)
}

test "a decision is a word, or else a term that's followed to its replacement" {
  (decision, verdict) = each(
    ("ReMove", Verdict.remove),
    ("LATER", Verdict.later),
    ("remove <a>", Verdict.term(0)),
    ("Nap\u{a0}< old >", Verdict.term(1)),
    ("plate<b>", Verdict.term(1)),
    ("NAP", Verdict.term(1)),
  )
  expect verdict_of(vocabulary_of(dishes), decision) == verdict
}

test "nothing can stand before a URI but one label of that very term" {
  decision =
    each("bord <a> or rather < old >", "kom <old>", "nap <b>", "bord plate <a>", "later <a>")
  expect verdict_of(vocabulary_of(dishes), decision) fails BadDecision { .. }
}

test "every bad row is named, with each of its reasons" {
  lines = [
    ",split,,,<a> bord",
    ",split,schaal,nl,later",
    "A,split,,,plate",
    "record 3,,schaal,,<split>",
    "B,,Schaal,nl,",
    "B,,schaal,dut,<nowhere>",
    "B,,SCHAAL,nl-BE,kom",
    "B,,schaal,,kom",
    "nobody,,schaal,,kom",
  ]
  _ = rulings_of(["A", " A", "", "record 3", "B"], lines) catch BadRows(bad) {
    expect bad.lines() == [
      `row 2: unknown label: no term has the label "<a> bord"`,
      "row 3: it's for the same object and tags as row 2",
      `row 4: its object "A" names 2 records`,
      `row 4: ambiguous label: "plate" may mean bord <a>; kom <b>`,
      `row 5: its object "record 3" names 2 records`,
      "row 5: split term: <split> was split into bord <a>; kom <b>",
      "row 7: unknown term: <nowhere> isn't in the vocabulary",
      "row 8: it's for the same object and tags as row 7",
    ]
    return
  }

  panic("the sheet was accepted")
}

test "an object's own row outranks the general one, wherever it stands" {
  found = rulings_of(["A", "B", "C"], ["A,split,,,later", ",split,,,kom", "B,split,,,remove"])
  vocabulary = vocabulary_of(dishes)
  expect ["A", "B", "C"].filter_map(
    it => found.governing(vocabulary, it, Tag { uri: "split" })?.row
  ) == [2, 4, 3]
}

test "no row governs a tag that's unlike it, wouldn't be queued or is foreign" {
  found = rulings_of(["A"], [",,schaal,,remove", ",old,,,remove", "A,,kom,,remove"])
  tag = each(
    Tag { label: "schaal", language: "nl" },
    Tag { uri: "split", label: "schaal" },
    Tag { uri: "old" },
    Tag { label: "kom" },
    Tag { label: "schaal", scheme: "aat" },
  )
  expect found.governing(vocabulary_of(dishes), "A", tag) is none
}

table Cell | text: Str {
  empty    | ""
  blank    | " \u{a0}"
  filled   | "later"
}

// A filled cell is a sound decision too, and a sheet has one row, so nothing else can make it bad.
test "a sheet is refused just if a filled cell has no heading" (
  extras: List<(u8, Cell)>,
  row: List<Cell>,
) {
  var headings: List<Text> = ["object", "ref", "label", "language", "decision"]
  for (place, heading) in extras { headings.insert(place % (headings.size + 1), heading.text) }

  vocabulary = vocabulary_of(dishes)
  for shift in 0..=headings.size {
    cells = List.filled(shift, Cell.empty) + row
    has_stray = any at, cell in cells {
      cell == :filled
        and (at >= headings.size or headings[at] == "" or headings[at] == Cell.blank.text)
    }

    for separator in [",", ";"] {
      filled = sheet.parse("{headings.join(separator)}\n{cells.map(it => it.text).join(separator)}")
      if has_stray {
        expect Rulings(vocabulary, [], filled) fails BadRows { .. }
      } else {
        expect Rulings(vocabulary, [], filled) succeeds
      }
    }
  }
}
