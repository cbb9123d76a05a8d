// The command `update --decisions`.
import server/scenarios { write_file }
import ./main {
  expect_printed, expect_refused, expect_report, expect_revised, expect_same_files, needed_columns,
  numbered, refs, settle_command, thesaurus, update_command, with_files,
}
import ./samples { short_skos }

const pharmacy = """
  <record id="A-1"><title>Schaal uit een apotheek</title><subject ref="t:2">meetinstrument</subject><subject ref="t:4">schaal</subject></record>
  <record id="A-2"><subject ref="t:2">meetinstrument</subject><subject ref="t:4">schaal</subject></record>
  <record id="A-3"><subject ref="t:4">schaal</subject></record>
  <record id="007"><subject>'s-Hertogenbosch</subject></record>
  """

fn expect_bad_rows(objects: Str, rows: [Str], reasons: [Str]) {
  with_files(thesaurus(), objects, [needed_columns] + rows, () => {
    expect_refused(settle_command, ["filled has bad rows:"] + reasons)
  })
}

test "a sheet that's handed back unfilled gives the same files as no sheet" with scenarios {
  totals = [
    "4 objects, 6 tags: 2 unchanged, 0 linked, 0 replaced, 0 removed, 4 queued",
    "2 items for the curator",
  ]
  with_files(thesaurus(), pharmacy, () => {
    expect_printed(update_command, totals)
    expect_printed(
      "update terms records --out again --decisions new/decisions.csv",
      totals + ["0 tags settled by the curator"],
    )
    expect_same_files("new", "again")
  })
}

test "a sheet from a Dutch Excel settles tags, and the reports go by what's left" with scenarios {
  lines = [
    "item;object;title;ref;label;language;decision;opmerking",
    `1;A-1;Schaal uit een apotheek;t:4;schaal;;weegschaal <t:5>;"koper; met gewichten, compleet"`,
    "1;;;t:4;schaal;; Serving Dish ;",
    "1;A-2;;t:4;schaal;;;",
    "1;A-3;;t:4;schaal;;Later;",
    "2;007;;;'s-Hertogenbosch;;REMOVE;",
  ]
  with_files(thesaurus(), pharmacy, lines, () => {
    expect_printed(settle_command, [
      "4 objects, 6 tags: 1 unchanged, 0 linked, 2 replaced, 2 removed, 1 queued",
      "1 item for the curator",
      "3 tags settled by the curator",
    ])
    expect_revised("""
      <record id="A-1"><title>Schaal uit een apotheek</title><subject ref="t:5">weegschaal</subject></record>
      <record id="A-2"><subject ref="t:2">meetinstrument</subject><subject ref="t:6">dienschaal</subject></record>
      <record id="A-3"><subject ref="t:4">schaal</subject></record>
      <record id="007" />
      """)
    expect_report("changes.csv", [
      "object,tag,action,detail",
      "A-1,meetinstrument <t:2>,removed,meetinstrument <t:2> is implied by weegschaal <t:5>",
      "A-1,schaal <t:4>,replaced,weegschaal <t:5> (row 2)",
      "A-2,schaal <t:4>,replaced,dienschaal <t:6> (row 3)",
      "A-3,schaal <t:4>,queued,item 1: split term",
      `"'007","'s-Hertogenbosch","removed","by the curator (row 6)"`,
    ])
    expect_report("decisions.csv", [
      "item,object,title,ref,label,language,decision",
      "1,,,t:4,schaal,,",
      "1,A-3,,t:4,schaal,,",
    ])
  })
}

test "each row that governed no tag is reported" with scenarios {
  objects = """
    <record id="B-1"><subject ref="t:4">schaal</subject></record>
    <record id="B-2"><subject ref="t:3">schaaltje</subject></record>
    <record id="B-3"><subject>schaal</subject></record>
    <record id="B-4"><subject scheme="iconclass">molen</subject><subject ref="t:5">weegschaal</subject></record>
    """
  lines = [
    needed_columns,
    ",t:4,,,<t:6>",
    "B-1,t:4,,,<t:5>",
    ",,molen,,remove",
    ",,,,",
    "B-4,t:5,,,remove",
    "B-9,,schaal,,<t:5>",
  ]
  with_files(thesaurus(), objects, lines, () => expect_printed(settle_command, [
    "4 objects, 5 tags: 1 unchanged, 0 linked, 1 replaced, 0 removed, 3 queued",
    "2 items for the curator",
    "1 tag settled by the curator",
    "row 2 wasn't used",
    "row 4 wasn't used",
    "row 6 wasn't used",
    "row 7 wasn't used",
  ]))
}

test "a tag that's given a term removes others, or is removed, under the usual rules"
    with scenarios {
  objects = """
    <record id="C-1"><subject xml:lang="nl-BE">Bascule</subject><subject ref="t:1">voorwerp</subject></record>
    <record id="C-2"><subject xml:lang="en">bascule</subject><subject>bascule</subject></record>
    <record id="C-3"><subject xml:lang="dut" certainty="low">bascule</subject><subject ref="t:1">voorwerp</subject><subject certainty="low">diversen</subject></record>
    <record><subject ref="t:99">toestel</subject><subject ref="t:5">weegschaal</subject></record>
    <record id="C-5"><subject ref="t:4">schaal</subject><subject ref="b">keramiek</subject></record>
    """
  lines = [
    "decision,language,label,ref,object",
    "balans,nl,bascule,,",
    "remove,,diversen,,",
    "<t:2>,,,t:99,record 4",
    "aardewerk,,,t:4,",
  ]
  terms = thesaurus("a nl=aardewerk en=earthenware ^b; b nl=keramiek en=ceramics ^a")
  with_files(terms, objects, lines, () => {
    expect_printed(settle_command, [
      "5 objects, 11 tags: 3 unchanged, 0 linked, 3 replaced, 3 removed, 2 queued",
      "3 items for the curator",
      "5 tags settled by the curator",
    ])
    expect_revised("""
      <record id="C-1"><subject xml:lang="nl-BE" ref="t:5">weegschaal</subject></record>
      <record id="C-2"><subject xml:lang="en">bascule</subject><subject>bascule</subject></record>
      <record id="C-3"><subject xml:lang="dut" certainty="low" ref="t:5">weegschaal</subject><subject ref="t:1">voorwerp</subject></record>
      <record><subject ref="t:5">weegschaal</subject></record>
      <record id="C-5"><subject ref="a">aardewerk</subject><subject ref="b">keramiek</subject></record>
      """)
  })
}

test "blank cells need no heading, and any label of a term may stand before its URI"
    with scenarios {
  lines = [
    "{needed_columns},opmerking,",
    "A-1,t:4,,,Serving  Dish <t:6>,tin,, ",
    "A-2,t:4,,,balans <t:7>",
    "A-3,t:4,,,<vaatwerk naar vorm> <guide>,,",
    "A-4,t:4,,,<t:5>",
    "A-5,t:4",
  ]
  terms = thesaurus("guide nl=<vaatwerk_naar_vorm> en=<vessels_by_form>")
  with_files(terms, numbered([`<subject ref="t:4"/>`; 5]), lines, () => {
    expect_printed(settle_command, [
      "5 objects, 5 tags: 0 unchanged, 0 linked, 4 replaced, 0 removed, 1 queued",
      "1 item for the curator",
      "4 tags settled by the curator",
    ])
    expect_revised(numbered([refs("t:6"), refs("t:5"), refs("guide"), refs("t:5"), refs("t:4")]))
  })
}

test "a term that's labeled later is only meant if its URI is given" with scenarios {
  terms = short_skos("t:1 nl=datering >t:2 >t:3; t:2 nl=eerder en=earlier; t:3 nl=later en=later")
  lines = [needed_columns, "A-1,t:1,,,later", "A-2,t:1,,,later <t:3>", "A-3,t:1,,,<t:3>"]
  with_files(terms, numbered([`<subject ref="t:1"/>`; 3]), lines, () => {
    expect_printed(settle_command, [
      "3 objects, 3 tags: 0 unchanged, 0 linked, 2 replaced, 0 removed, 1 queued",
      "1 item for the curator",
      "2 tags settled by the curator",
    ])
    expect_revised(numbered([refs("t:1"), refs("t:3"), refs("t:3")]))
  })
}

test "a sheet is refused if its terms would be queued" with scenarios {
  expect_bad_rows(
    pharmacy,
    ["A-1,t:4,,,weegschal", "A-2,t:4,,,<t:6>", "A-3,t:4,,,schaaltje"],
    [
      `row 2: unknown label: no term has the label "weegschal"`,
      "row 4: split term: schaal <t:4> was split into weegschaal <t:5>; dienschaal <t:6>",
    ],
  )
}

test "a sheet is refused if a decision names two terms" with scenarios {
  expect_bad_rows(
    pharmacy,
    ["A-1,t:4,,,weegschaal <t:5>; dienschaal <t:6>"],
    [`row 2: "weegschaal <t:5>; dienschaal" isn't a label of dienschaal <t:6>`],
  )
}

test "a sheet is refused if a filled cell has no heading" with scenarios {
  rows = [
    ",t:4,,,remove",
    "A-1,t:4,,,,weegschaal",
    "A-2,t:4,,,weegschal",
    "A-1,t:4,,,weegschaal, koper",
  ]
  expect_bad_rows(pharmacy, rows, [
    `row 3: its cell "weegschaal" has no heading`,
    `row 4: unknown label: no term has the label "weegschal"`,
    `row 5: its cell "koper" has no heading`,
  ])
}

test "a sheet is refused if an object names several records" with scenarios {
  objects = `<record id="E-1"><subject ref="t:4">schaal</subject></record>`.repeat(2)
  expect_bad_rows(objects, ["E-1,t:4,,,weegschaal"], [`row 2: its object "E-1" names 2 records`])
}

test "a sheet is refused if it decides the same tags twice" with scenarios {
  objects = `<record id="F-1"><subject xml:lang="nl">schaal</subject></record>`
  expect_bad_rows(
    objects,
    [",,schaal,nl,weegschaal", ",,SCHAAL,nl-BE,dienschaal"],
    ["row 3: it's for the same object and tags as row 2"],
  )
}

test "a sheet is refused if it lacks a column or can't be read" with scenarios {
  with_files(thesaurus(), pharmacy, ["object,label,decision"], () => {
    expect_refused(settle_command, [`filled: it has no column for "ref" or "language"`])
    write_file("filled", "{needed_columns}\n,,\"kast")
    expect_refused(settle_command, ["filled: a quote isn't closed, on line 2"])
    write_file("filled", concat(["{needed_columns}\n,,caf", [0xe9], ",,remove"]))
    expect_refused(settle_command, ["filled: it isn't UTF-8 text"])
  })
}
