// The command `update`, without options, and the folder that it writes.
import server/scenarios {
  CommandResult, check_all_or_nothing, read_file, run_command, start_command, write_file,
}
import ./main {
  expect_printed, expect_report, expect_revised, expect_same_files, numbered, refs, thesaurus,
  update_command, with_files,
}
import ./samples { concept, listed, short_skos, skos_file, untyped }

const queue_headings = "item,objects,problem,description,first objects"

test "an update writes the records, the queue and the changes" with scenarios {
  before = """

      <record id="A">
        <subject ref="t:1"/>
        <subject ref="t:7">bascule</subject>
        <subject>Scales</subject>
      </record>
      <record><subject>=1+1</subject><subject ref="t:4"/><subject>object</subject></record>
      <record id="C"><subject ref="t:4"/><subject ref="t:5"/></record>

    """
  after = """

      <record id="A">
        <subject ref="t:5">weegschaal</subject>
      </record>
      <record><subject>=1+1</subject><subject ref="t:4" /><subject ref="t:1">object</subject></record>
      <record id="C"><subject ref="t:4" /><subject ref="t:5" /></record>

    """
  with_files(thesaurus(), before, () => {
    expect_printed(update_command, [
      "3 objects, 8 tags: 1 unchanged, 1 linked, 1 replaced, 2 removed, 3 queued",
      "2 items for the curator",
    ])
    expect read_file("records") == "<records>{before}</records>"
    expect_revised(after)
    expect_report("queue.csv", [
      queue_headings,
      `"1","2","split term","schaal <t:4> was split into weegschaal <t:5>; dienschaal <t:6>","record 2; C"`,
      `"2","1","unknown label","no term has the label ""=1+1""","record 2"`,
    ])
    expect_report("changes.csv", [
      "object,tag,action,detail",
      `"A","<t:1>","removed","voorwerp <t:1> is implied by weegschaal <t:5>"`,
      "A,bascule <t:7>,replaced,weegschaal <t:5>",
      "A,Scales,removed,another tag has weegschaal <t:5>",
      `"record 2","'=1+1","queued","item 2: unknown label"`,
      `"record 2","<t:4>","queued","item 1: split term"`,
      "record 2,object,linked,voorwerp <t:1>",
      `"C","<t:4>","queued","item 1: split term"`,
    ])
  })
}

test "the queue names ten objects, and the changes name them all" with scenarios {
  with_files(thesaurus(), "<record><subject/></record>".repeat(11), () => {
    expect run_command(update_command).exit_code == 0
    expect read_file("new/queue.csv") is some(queue)
      and queue.contains(`"1","11","unknown label","the tag is empty"`)
      and queue.ends_with("record 9; record 10\"\r\n")
    expect read_file("new/changes.csv")?.count("item 1: unknown label") == 11
  })
}

test "the sheet has a general row for each set of alike tags, and then its objects" with scenarios {
  objects = """
    <record id="007"><subject>'s-Hertogenbosch</subject><subject scheme="aat">kom</subject></record>
    <record id="B"><title> Twee
      kommen</title><subject xml:lang="DUT_BE"> Kom</subject><subject xml:lang="nl">kom</subject></record>
    <record><subject xml:lang="nl">KOM</subject><subject ref=" t:4 ">kom</subject></record>
    """
  with_files(thesaurus(), objects, () => {
    expect run_command(update_command).exit_code == 0
    expect_report("decisions.csv", [
      "item,object,title,ref,label,language,decision",
      "1,,,,Kom,nl-be,",
      "1,B,Twee kommen,,Kom,nl-be,",
      "1,record 3,,,Kom,nl-be,",
      `"2","","","","'s-Hertogenbosch","",""`,
      `"2","'007","","","'s-Hertogenbosch","",""`,
      "4,,,t:4,kom,,",
      "4,record 3,,t:4,kom,,",
    ])
  })
}

test "no link into, out of or inside a loop removes a tag" with scenarios {
  terms = short_skos("""
    t:1 nl=voorwerp en=object; t:2 nl=aardewerk en=earthenware ^t:3;
    t:3 nl=keramiek en=ceramics ^t:2 ^t:1; t:4 nl=majolica en=maiolica ^t:2;
    t:5 nl=tegel en=tile ^t:2 ^t:1
    """)
  objects = numbered([refs("t:2 t:3"), refs("t:4 t:2 t:1"), refs("t:5 t:1"), refs("t:2 t:2")])
  with_files(terms, objects, () => {
    expect_printed(update_command, [
      "4 objects, 9 tags: 7 unchanged, 0 linked, 0 replaced, 2 removed, 0 queued",
      "1 item for the curator",
    ])
    expect_revised(numbered([refs("t:2 t:3"), refs("t:4 t:2 t:1"), refs("t:5"), refs("t:2")]))
  })
}

test "a tag with an attribute, a comment or a wrapper is updated, but leads to no removal"
    with scenarios {
  terms = short_skos("t:1 nl=gebouw en=building; t:2 nl=molen en=mill ^t:1; t:3 nl=meulen >t:2")
  objects = numbered([
    `<subject ref="t:1"/><subject ref="t:3" certainty="low"/>`,
    `<subject ref="t:1"><!-- op de achtergrond --></subject><subject ref="t:2"/>`,
    `<subjects><subject ref="t:1"/><subject>molen</subject></subjects>`,
    `<subject ref="t:1"/><subject ref="t:3"/>`,
  ])
  with_files(terms, objects, () => {
    expect_printed(update_command, [
      "4 objects, 8 tags: 4 unchanged, 1 linked, 2 replaced, 1 removed, 0 queued",
      "0 items for the curator",
    ])
    expect_revised(numbered([
      `<subject ref="t:1" /><subject ref="t:2" certainty="low" />`,
      `<subject ref="t:1"><!-- op de achtergrond --></subject><subject ref="t:2" />`,
      `<subjects><subject ref="t:1" /><subject ref="t:2">molen</subject></subjects>`,
      `<subject ref="t:2" />`,
    ]))
  })
}

test "replacements are followed, except through a loop or a split that joins again" with scenarios {
  terms = short_skos("""
    t:1 nl=kast >t:2 >t:3; t:2 nl=kabinet >t:3; t:3 nl=bergmeubel en=case_furniture;
    t:4 nl=molen >t:5; t:5 nl=molen en=mill; t:6 nl=kom >t:7; t:7 nl=nap >t:6
    """)
  objects =
    numbered([refs("t:1"), refs("t:2"), "<subject>molen</subject>", refs("t:6"), refs("t:7")])
  linked = `<subject ref="t:5">molen</subject>`
  with_files(terms, objects, () => {
    expect_printed(update_command, [
      "5 objects, 5 tags: 0 unchanged, 1 linked, 1 replaced, 0 removed, 3 queued",
      "2 items for the curator",
    ])
    expect_revised(numbered([refs("t:1"), refs("t:3"), linked, refs("t:6"), refs("t:7")]))
  })
}

test "a label that a top concept without a type shares is ambiguous" with scenarios {
  body = concept("t:1", "bank", "bench")
    + untyped("t:2", "bank", "bank", "<topConceptOf rdf:resource='s:1'/>")
  objects = """
    <record id="A"><subject>bank</subject></record>
    <record id="B"><subject ref="t:2">bank</subject></record>
    """
  with_files(skos_file(body), objects, () => {
    expect_printed(update_command, [
      "2 objects, 2 tags: 1 unchanged, 0 linked, 0 replaced, 0 removed, 1 queued",
      "2 items for the curator",
    ])
    expect_report("queue.csv", [
      queue_headings,
      `"1","1","ambiguous label","""bank"" may mean bank <t:1>; bank <t:2>","A"`,
      `"2","1","shared label","""bank"" (nl) is the preferred label of bank <t:1>; bank <t:2>","B"`,
    ])
  })
}

test "a label in nl_NL makes a Dutch tag ambiguous, and dut and ENG match" with scenarios {
  body = concept("t:1", "bank", "bench")
    + concept("t:2", "bankgebouw", "bank building", "<altLabel xml:lang='nl_NL'>bank</altLabel>")
  objects = """
    <record id="A" xml:lang="nl"><subject>bank</subject></record>
    <record id="B" xml:lang="dut"><subject>bankgebouw</subject></record>
    <record id="C"><subject xml:lang="ENG">bench</subject></record>
    """
  with_files(skos_file(body), objects, () => {
    expect_printed(update_command, [
      "3 objects, 3 tags: 0 unchanged, 2 linked, 0 replaced, 0 removed, 1 queued",
      "1 item for the curator",
    ])
    expect_report("queue.csv", [
      queue_headings,
      `"1","1","ambiguous label","""bank"" may mean bank <t:1>; bankgebouw <t:2>","A"`,
    ])
  })
}

test "tags from other vocabularies are queued, with one item for each scheme" with scenarios {
  body = "<ConceptScheme rdf:about='s:1'/>"
    + concept("t:1", "molen", "mill")
    + concept("t:2", "meulen", "old mill", "<dct:isReplacedBy rdf:resource='t:1'/>")
  objects = """
    <record id="A">
      <subject scheme="iconclass">molen</subject><subject scheme="iconclass">47D31</subject>
    </record>
    <record id="B">
      <subject scheme=" iconclass " ref="ic:25F">25F</subject><subject scheme="aat">mill</subject>
    </record>
    <record id="C"><subject scheme="s:1">molen</subject></record>
    <record id="D"><subject scheme=" ">molen</subject></record>
    <record id="E"><subject scheme="eigen" ref="t:2">meulen</subject></record>
    """
  with_files(skos_file(body), objects, () => {
    expect_printed(update_command, [
      "5 objects, 7 tags: 0 unchanged, 2 linked, 1 replaced, 0 removed, 4 queued",
      "2 items for the curator",
    ])
    expect_report("queue.csv", [
      queue_headings,
      `"1","2","other scheme","tags with the scheme ""iconclass"" aren't matched to this vocabulary","A; B"`,
      `2,1,other scheme,"tags with the scheme ""aat"" aren't matched to this vocabulary",B`,
    ])
  })
}

test "an update follows the members of any kind of list" with scenarios {
  links = listed("broader", "rdf:Bag", ["t:2"]) + listed("dct:replaces", "rdf:Seq", ["t:7"])
  body = concept("t:4", "schaal", "dish", listed("dct:isReplacedBy", "rdf:Alt", ["t:5", "t:6"]))
    + concept("t:5", "weegschaal", "scales")
    + concept("t:6", "dienschaal", "serving dish")
    + "<Concept rdf:about='t:5'>{links}</Concept>"
    + concept("t:2", "meetinstrument", "measuring instrument")
    + concept("t:7", "balans", "balance")
  with_files(skos_file(body), numbered([refs("t:4"), refs("t:7 t:2")]), () => {
    expect_printed(update_command, [
      "2 objects, 3 tags: 0 unchanged, 0 linked, 1 replaced, 1 removed, 1 queued",
      "1 item for the curator",
    ])
    expect_report("queue.csv", [
      queue_headings,
      `"1","1","split term","schaal <t:4> was split into weegschaal <t:5>; dienschaal <t:6>","A-1"`,
    ])
  })
}

test "a folder with files in it is left alone" with scenarios {
  with_files(thesaurus(), () => {
    for folder in ["new", "twin"] {
      expect run_command("update terms records --out {folder}").exit_code == 0
      write_file("{folder}/queue.csv", "the curator's notes")
    }

    write_file("records", "<record>{refs("t:4 t:7")}</record>")  // This would change every file.
    expect run_command(update_command)
      == CommandResult { exit_code: 2, stderr: "thesaurus: can't create new: it already exists\n" }
    expect_same_files("new", "twin")
  })
}

test "of two updates at once into one folder, one succeeds" with scenarios {
  with_files(thesaurus(), () => {
    first = start_command(update_command)
    second = start_command(update_command)
    codes = (first.wait_for_exit(1m), second.wait_for_exit(1m))
    expect codes == (0, 2) or codes == (2, 0)
  })
}

test "whatever fails, the folder is there whole or not at all" with scenarios {
  with_files(thesaurus(), () => {
    write_file("single", `<record><subject ref="t:7"/></record>`)
    check_all_or_nothing("update terms single --out new")
  })
}
