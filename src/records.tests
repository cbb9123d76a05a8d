const declaration = "<?xml version=\"1.0\" encoding=\"UTF-8\"?>\n"

fn rewritten(xml: [u8], edits: [Edit]) -> Text {
  text = rewrite(xml, RecordXml.read(xml), edits).into_text() else panic("the output is UTF-8")
  text.trim_prefix(declaration).trim_end()
}

fn tags_of(body: Str) -> List<Tag> { RecordXml.read("<record>{body}</record>")[0].tags }

fn removal(position: Size) -> Edit { Edit { record: 0, position, tag: none } }

test "a tag has a URI, a label or both, and inherits its language" {
  xml = """
    <records xml:lang="nl">
      <record id="A-1"><subject ref="a"/><subject xml:lang="en" ref="b">mill</subject></record>
      <record><title>Molen</title></record>
    </records>
    """
  tags = [Tag { uri: "a", language: "nl" }, Tag { uri: "b", label: "mill", language: "en" }]
  expect RecordXml.read(xml)
    == [Record { id: "A-1", tags }, Record { id: none, tags: [], title: "Molen" }]
}

test "a record's title is all the text of the first one that's its own" {
  xml = """
    <record xmlns="m" xmlns:dc="dc">
      <dc:title>Anders</dc:title><record><title>Deksel</title></record><record/>
      <names><title>De <i>oude<!-- ? --> molen</i> bij Wijk</title>!</names><title>Mill</title>
    </record>
    """
  expect RecordXml.read(xml).map(it => it.title) == ["De oude molen bij Wijk", "Deksel", ""]
}

test "a tag inside a title can be replaced" {
  xml = "<record><title>De <subject>meulen</subject></title></record>"
  tag = Tag { uri: "a", label: "molen", is_qualified: true }
  expect RecordXml.read(xml)[0].title == "De meulen"
  expect rewritten(xml, [Edit { record: 0, position: 0, tag }])
    == `<record><title>De <subject ref="a">molen</subject></title></record>`
}

test "a tag that says more than its term is qualified" {
  body = each(
    `<subject certainty="low">molen</subject>`,
    "<subject>mo<!-- or a tower? -->len</subject>",
    "<back><subject>molen</subject></back>",
  )
  expect tags_of(body) == [Tag { label: "molen", is_qualified: true }]
}

test "a tag's scheme is read as it's written, and qualifies it" {
  expect tags_of(`<subject scheme=" AAT"/>`) == [Tag { scheme: " AAT", is_qualified: true }]
}

test "another namespace's subject isn't a tag, and a part's tags are its own" {
  expect tags_of(`<dc:subject xmlns:dc="dc">a</dc:subject><record><subject/></record>`).is_empty()
  expect RecordXml.read(`<record xmlns="m"><record><subject/></record></record>`)[1].tags.size == 1
}

test "a file in another shape is refused, and an empty collection isn't" {
  expect RecordXml.read("<records/>").is_empty()
  expect RecordXml.read("<objects><object/></objects>") fails glue.LibraryError {
    message: "ValueError: it has no <record> elements",
  }

  expect tags_of("<subject>wind<i>molen</i></subject>") fails glue.LibraryError { .. }
}

test "everything but the edited tags comes through" {
  xml = """
    <?xml-stylesheet href="a.xsl"?>
    <!-- export of 7 January -->
    <!DOCTYPE records SYSTEM "records.dtd">
    <records xmlns="m" xmlns:dc="dc" xmlns:unused="u" xmlns:m="m">
      <record id="1" m:note="a&#10;b" dc:type="unused:print"><!-- checked -->
        <dc:title xml:lang="nl">Één &amp; <i xmlns="">ander</i>&#13;</dc:title>
        <dc:date xmlns:dc="other" /><subject ref="a" />
      </record>
    </records>
    <!-- end -->
    """
  expect rewritten(xml, []) == xml
}

test "an entity in an attribute is written out or refused, and never dropped" {
  start = each("", declaration, "\u{feff}")
  doctype = `<!DOCTYPE record SYSTEM "records.dtd"`
  record = `<record place="Caf&eacute;"/>`
  expect rewritten("{start}{doctype} [<!ENTITY eacute 'é'>]>{record}", [])
    == "{doctype}>\n<record place=\"Café\" />"
  expect RecordXml.read("{start}{doctype}>{record}") fails glue.LibraryError { .. }
}

test "an entity that's defined after a parameter entity isn't dropped" {
  subset = "<!ENTITY % iso SYSTEM 'iso.ent'> %iso; <!ENTITY eacute 'é'>"
  xml = "<!DOCTYPE record [{subset}]><record place='Caf&eacute;'/>"
  expect rewritten(xml, []) fails glue.LibraryError {
    message: "ValueError: its DOCTYPE has the parameter entity %iso;, which isn't supported",
  }
}

test "an old encoding becomes UTF-8" {
  xml = concat([`<?xml version="1.0" encoding="ISO-8859-1"?><record>caf`, [0xe9], "</record>"])
  expect rewritten(xml, []) == "<record>café</record>"
}

test "a replaced tag keeps its other attributes and comments" {
  tag = Tag { uri: "a&b", label: "<mill>", language: "en", is_qualified: true }
  xml = `<record><subject by="JV">mo<!--?-->len</subject></record>`
  expect rewritten(xml, [Edit { record: 0, position: 0, tag }])
    == `<record><subject by="JV" ref="a&amp;b" xml:lang="en">&lt;mill&gt;<!--?--></subject></record>`
}

test "a removed tag takes its line with it, but no other text" {
  xml =
    "<record>\n  <subject>a</subject>\n  <subject>b</subject>\n  <subject>c</subject>\n</record>"
  expect rewritten(xml, [removal(0), removal(2)]) == "<record>\n  <subject>b</subject>\n</record>"
  expect rewritten("<record>one <subject/>two<b/> <subject/>three</record>", [
    removal(0),
    removal(1),
  ]) == "<record>one two<b /> three</record>"
}

test "a removed tag doesn't take the only space between two words" {
  expect rewritten("<record><i>oude</i> <subject/><i>molen</i></record>", [removal(0)])
    == "<record><i>oude</i> <i>molen</i></record>"
}

test "a file that doesn't read back as planned is refused" {
  xml = "<record><subject>a</subject><subject>b</subject></record>"
  records = RecordXml.read(xml)
  RecordXml.rewrite.answer_next(copy "<record><subject>b</subject></record>".bytes)
  expect rewrite(xml, records, [removal(1)]) fails WrongRewrite.tags
}

test "a file in which anything else has changed is refused" {
  xml = """
    <!DOCTYPE record SYSTEM "a.dtd"><?page 1?>
    <record xmlns:dc="dc" xmlns:unused="u" year="1650"><title>De  molen</title> <i>bij</i>Wijk<!--seen-->
    <dc:subject ref="x"/><subject by="JV"><!--sure?--></subject><back><subject/></back></record>
    """
  (part, damaged) = each(
    ("a.dtd", "b.dtd"),
    ("<?page 1?>", ""),
    (`"dc"`, `"other"`),
    (`xmlns:unused="u"`, ""),
    ("1650", "1651"),
    ("De  molen", "De molen"),
    (" <i>", "<i>"),
    ("</i>Wijk", "Wijk</i>"),
    ("Wijk", ""),
    ("<!--seen-->", ""),
    (`ref="x"`, `ref="y"`),
    ("JV", "PL"),
    ("sure?", "sure"),
    ("back>", "front>"),
  )
  records = RecordXml.read(xml)
  expect rewrite(xml, records, []) succeeds

  RecordXml.rewrite.answer_next(xml.replace(part, damaged).into_bytes())
  expect rewrite(xml, records, []) fails WrongRewrite.remainder
}

test "removing a qualified tag excuses no other change" {
  xml = `<record><back>  <subject by="JV"><!--?--></subject> <subject by="PL"><!--!--></subject></back></record>`
  after = `<record><back> <subject by="PL"><!--!--></subject></back></record>`
  expect rewritten(xml, [removal(0)]) == after

  (part, damaged) =
    each(("PL", "JV"), ("<!--!-->", ""), ("<back>", "<back><!--?-->"), ("> <", ">  <"))
  RecordXml.rewrite.answer_next(after.replace(part, damaged).into_bytes())
  expect rewritten(xml, [removal(0)]) fails WrongRewrite.remainder
}
