// The command `update --broaden`.
import server/scenarios
import ./main {
  expect_printed, expect_refused, expect_report, expect_revised, expect_same_files, needed_columns,
  numbered, refs, settle_command, thesaurus, with_files,
}

const plain_command = "update terms records --out plain"
const broaden_command = "update terms records --out new --broaden"

// Expects these totals, and the same files, with and without --broaden.
fn expect_no_moves(totals: [Str]) {
  expect_printed(plain_command, totals)
  expect_printed(broaden_command, totals + ["0 tags moved up"])
  expect_same_files("plain", "new")
}

test "a tag that's stuck at a retired term moves up, but only with --broaden" with scenarios {
  objects = numbered([`<subject ref="t:8">unster</subject>`, "<subject>Unster</subject>"])
  with_files(thesaurus(), objects, () => {
    expect_printed(plain_command, [
      "2 objects, 2 tags: 0 unchanged, 0 linked, 0 replaced, 0 removed, 2 queued",
      "1 item for the curator",
    ])
    expect_printed(broaden_command, [
      "2 objects, 2 tags: 0 unchanged, 0 linked, 2 replaced, 0 removed, 0 queued",
      "0 items for the curator",
      "2 tags moved up",
    ])
    expect_revised(numbered([`<subject ref="t:5">weegschaal</subject>`; 2]))
    expect_printed("update terms new/records.xml --out again", [
      "2 objects, 2 tags: 2 unchanged, 0 linked, 0 replaced, 0 removed, 0 queued",
      "0 items for the curator",
    ])
  })
}

test "a tag moves up through retired terms and their replacements" with scenarios {
  terms = thesaurus("a retired ^t:8; b retired >t:8; c retired ^t:1 >t:5; d retired ^c")
  objects = numbered([refs("t:2 a"), refs("t:2 b"), refs("t:2 d"), refs("t:2 c")])
  with_files(terms, objects, () => {
    expect_printed(broaden_command, [
      "4 objects, 8 tags: 0 unchanged, 0 linked, 4 replaced, 4 removed, 0 queued",
      "0 items for the curator",
      "3 tags moved up",
    ])
    expect_revised(numbered([`<subject ref="t:5" />`; 4]))
  })
}

test "the changes say that a tag moved up, whether it's then kept or removed" with scenarios {
  doubtful = `<subject ref="t:5"/><subject ref="t:8" certainty="low"/>`
  objects = numbered([refs("t:5 t:8"), refs("a t:5"), doubtful])
  with_files(thesaurus("a retired ^t:2"), objects, () => {
    expect_printed(broaden_command, [
      "3 objects, 6 tags: 3 unchanged, 0 linked, 1 replaced, 2 removed, 0 queued",
      "0 items for the curator",
      "3 tags moved up",
    ])
    expect_report("changes.csv", [
      "object,tag,action,detail",
      `"A-1","<t:8>","removed","another tag has weegschaal <t:5> (moved up)"`,
      `"A-2","<a>","removed","meetinstrument <t:2> is implied by weegschaal <t:5> (moved up)"`,
      `"A-3","<t:8>","replaced","weegschaal <t:5> (moved up)"`,
    ])
  })
}

test "a tag that can't be brought to a current term keeps its problem" with scenarios {
  terms = thesaurus("""
    a retired; b retired ^a; c retired ^t:5 ^t:6; d retired ^gone; e retired ^t:2 >lost
    """)
  objects = numbered([refs("a"), refs("b"), refs("c"), refs("d"), refs("e")])
  with_files(terms, objects, () => expect_no_moves([
    "5 objects, 5 tags: 0 unchanged, 0 linked, 0 replaced, 0 removed, 5 queued",
    "5 items for the curator",
  ]))
}

test "no tag moves up from or through a split, or if it's ambiguous or foreign" with scenarios {
  terms = thesaurus("""
    a ^t:1 >t:5 >t:6; b retired ^a; c retired ^t:5 nl=bascule; d retired ^t:5 nl=bascule
    """)
  others = `<subject>bascule</subject><subject scheme="aat">unster</subject>`
  with_files(terms, numbered([refs("a b"), others]), () => expect_no_moves([
    "2 objects, 4 tags: 0 unchanged, 0 linked, 0 replaced, 0 removed, 4 queued",
    "4 items for the curator",
  ]))
}

test "a tag that a row governs doesn't move up, even if the row says later" with scenarios {
  lines = [
    needed_columns,
    "A-1,t:8,,,later",
    "A-2,t:8,,,dienschaal",
    "A-3,t:8,,,remove",
    "A-9,t:8,,,remove",
  ]
  with_files(thesaurus(), numbered([`<subject ref="t:8"/>`; 4]), lines, () => {
    expect_printed("{settle_command} --broaden", [
      "4 objects, 4 tags: 0 unchanged, 0 linked, 2 replaced, 1 removed, 1 queued",
      "1 item for the curator",
      "1 tag moved up",
      "2 tags settled by the curator",
      "row 5 wasn't used",
    ])
  })
}

test "a row's own term doesn't move up, so the row is still bad" with scenarios {
  lines = [needed_columns, ",,weeghaak,,unster"]
  with_files(thesaurus(), numbered(["<subject>weeghaak</subject>"]), lines, () => {
    expect_refused("{settle_command} --broaden", [
      "filled has bad rows:",
      "row 2: no successor: unster <t:8> is retired, and nothing replaces it",
    ])
  })
}
