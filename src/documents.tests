// Draws files of records with all sorts of other content, edits their tags, and expects the exact
// text that should come out.
import ./records { Edit, RecordXml, Tag }

// Each piece as an export may write it, and as it should come out.
table Content      | written: Str                           | rewritten: Str {
  indent           | "\r\n  "                               | "\n  "
  space            | " "                                    | " "
  word             | "molen"                                | "molen"
  hard_space       | "&#160;"                               | "\u{a0}"
  escapes          | "&#233;&#x1F3FA;&amp;&lt;>&quot;&#13;" | "é\u{1f3fa}&amp;&lt;&gt;\"&#13;"
  cdata            | "<![CDATA[<subject> ]]>"               | "&lt;subject&gt; "
  entity           | "&museum;"                             | "Het Museum"
  comment          | "<!-- <subject/> & -->"                | "<!-- <subject/> & -->"
  instruction      | "<?page 2?>"                           | "<?page 2?>"
  empty            | "<br></br>"                            | "<br />"
  prefixed_subject | "<dc:subject ref='old'>x</dc:subject>" | `<dc:subject ref="old">x</dc:subject>`
  foreign_subject  | "<subject xmlns='other'/>"             | `<subject xmlns="other" />`
}

table Element  | tag_name: Str | written: Str                          | rewritten: Str {
  record       | "record"      | " id = '1'"                           | ` id="1"`
  dutch_record | "record"      | " xml:lang='nl' dc:type=''"           | ` xml:lang="nl" dc:type=""`
  title        | "title"       | ""                                    | ""
  note         | "note"        | ` ref='old' by='"&#9;&#10;&#13;&lt;'` | ` ref="old" by="&quot;&#09;&#10;&#13;&lt;"`
  rebound      | "dc:part"     | " xmlns:dc='parts'"                   | ` xmlns:dc="parts"`
}

type Fate = removed | kept | relinked | relabeled | translated
type Form = bare_ref | bare_label | full | with_attribute | with_comment

type Step = content(Content) | tag(Form, Fate) | open(Element) | close

fn tag_xml(form: Form, fate: Fate) -> Text {
  var attributes = Map<Text, Text>(), text = if form == :bare_ref { "" } else { "molen" }
  if form != :bare_label { attributes["ref"] = "old" }
  if form == :full { attributes["xml:lang"] = "nl" }
  if form == :with_attribute { attributes["certainty"] = "low" }
  if fate is :relinked | :relabeled | :translated { attributes["ref"] = "new" }
  if fate is :relabeled | :translated { text = "mill" }
  if fate == :translated { attributes["xml:lang"] = "en" }
  if form == :with_comment { text.add("<!--?-->") }

  start = "<subject" + attributes.map((name, value) => " {name}=\"{value}\"").join("")
  if text.is_empty() { "{start} />" } else { "{start}>{text}</subject>" }
}

fn edited_tag(tag: Tag, fate: Fate) -> Tag? {
  match fate {
    :removed => none
    :kept => tag
    :relinked => Tag { ..tag, uri: "new" }
    :relabeled => Tag { ..tag, uri: "new", label: "mill" }
    :translated => Tag { ..tag, uri: "new", label: "mill", language: "en" }
  }
}

// `record` is the position of the nearest record, and `end` is where the start tag ends in `after`.
data Open { element: Element, record: Size, end: Size }

// A file before and after its edits. `texts` is the text since the last markup that stays, cut at
// each removed tag, and `fates` has a row for each record.
data Draft {
  before: Text = "",
  after: Text = "",
  texts: List<Text> = [""],
  open: List<Open> = [],
  fates: List<List<Fate>> = [],
}

// Where only layout stands on both sides of a removed tag, the tag takes its own with it. A
// no-break space is text, and not layout.
fn Draft.end_text(edit self) {
  var joined = ""
  for text in replace(edit @texts, [""]) {
    if not text.is_empty() and (joined + text).trim().is_empty() { joined.clear() }
    joined.add(text)
  }

  @after.add(joined)
}

fn Draft.add_markup(edit self, written: Str, rewritten: Str) {
  @end_text()
  @before.add(written)
  @after.add(rewritten)
}

fn Draft.add_content(edit self, content: Content) {
  if content.rewritten.starts_with("<") { return @add_markup(content.written, content.rewritten) }
  @before.add(content.written)
  @texts[@texts.size - 1].add(content.rewritten)
}

fn Draft.add_tag(edit self, form: Form, fate: Fate) {
  parent = @open[@open.size - 1]
  @fates[parent.record].push(fate)
  if fate != :removed {
    return @add_markup(tag_xml(form, :kept), tag_xml(form, fate))
  }

  @before.add(tag_xml(form, :kept))
  @texts.push("")
}

fn Draft.open_element(edit self, element: Element) {
  name = element.tag_name
  @add_markup("<{name}{element.written}>", "<{name}{element.rewritten}>")
  record = if name == "record" { @fates.size } else { @open[@open.size - 1].record }
  if name == "record" { @fates.push([]) }
  @open.push(Open { element, record, end: @after.size })
}

fn Draft.close_element(edit self) {
  Open { element, end, .. } = @open.pop() else return
  @end_text()
  @before.add("</{element.tag_name}>")
  if @after.size > end { return @after.add("</{element.tag_name}>") }
  @after.insert(end - 1, " /")
}

fn draft_of(steps: [Step]) -> Draft {
  var draft = Draft {}
  for step in steps {
    if draft.open.is_empty() and step is :tag(_, _) | :open(:title | :note | :rebound) {
      draft.open_element(:record)
    }

    match step {
      :content(content) => draft.add_content(content)
      :tag(form, fate) => draft.add_tag(form, fate)
      :open(element) => draft.open_element(element)
      :close => draft.close_element()
    }
  }

  while not draft.open.is_empty() { draft.close_element() }
  draft.end_text()
  draft
}

fn check_rewrite(steps: [Step], has_namespace: Bool) {
  draft = draft_of(steps)
  root = "<records{if has_namespace { ` xmlns="museum"` } else { "" }} xmlns:dc=\"dc\">"
  xml = "<!DOCTYPE records [<!ENTITY museum 'Het Museum'>]>{root}\n{draft.before}</records>"
  found = RecordXml.read(xml)
  expect found.map(record => record.tags.size) == draft.fates.map(row => row.size)

  var edits = List<Edit>()
  for record, row in draft.fates {
    for position, fate in row {
      tag = edited_tag(found[record].tags[position], fate)
      if fate != :kept { edits.push(Edit { record, position, tag }) }
    }
  }

  declaration = `<?xml version="1.0" encoding="UTF-8"?>`
  expect records.rewrite(xml, found, edits).into_text()
    == "{declaration}\n{root}\n{draft.after}</records>\n"
}

test "nothing in a file changes but its edited tags" (
  steps: List<Step>,
  more: [Step; 16],
  has_namespace: Bool,
) {
  check_rewrite(steps, has_namespace)
  check_rewrite(steps + more[..], has_namespace)
}

test "whatever stands around a removed tag comes through" {
  parent = each(Element.record, Element.note)
  form = each(Form.full, Form.with_comment)
  sides: List<List<Step>> = [[], [:tag(:full, :kept)], [:tag(:full, :removed)]]
  neighbors = sides + Content.all.map(content => List.filled(1, Step.content(content)))
  for left in neighbors {
    for right in neighbors {
      check_rewrite([Step.open(parent)] + left + [Step.tag(form, :removed)] + right, false)
    }
  }
}

// Each way for a DOCTYPE to give a record the value "Café", and whether the program has to read it.
table Definition | is_supported: Bool | attributes: Str | subset: Str {
  entity         | true               | "a='Caf&a;'"    | "<!ENTITY a 'é'>"
  nested_entity  | true               | "b='&b;'"       | "<!ENTITY b 'Caf&e;'><!ENTITY e '&#233;'>"
  default_value  | true               | ""              | "<!ATTLIST record c CDATA 'Café'>"
  parameter      | false              | ""              | `<!ENTITY % d "<!ATTLIST record d CDATA 'Café'>"> %d;`
  after_include  | false              | "f='Caf&f;'"    | "<!ENTITY % iso SYSTEM 'iso.ent'> %iso; <!ENTITY f 'é'>"
  after_unknown  | false              | "g='Caf&g;'"    | "%unknown; <!ENTITY g 'é'>"
  picture        | false              | "h='h'"         | "<!NOTATION jpeg SYSTEM 'jpeg'><!ENTITY h SYSTEM 'Café' NDATA jpeg>"
}

test "whatever a DOCTYPE gives a record comes through, or else the file is refused" (
  drawn: List<Definition>,
) {
  definitions = Set.of(drawn).keys()
  start = each("", "<?xml version='1.0' standalone='yes'?>")
  doctype = each("record", "record SYSTEM 'records.dtd'")
  subset = definitions.map(it => it.subset).join("")
  attributes = definitions.map(it => it.attributes).join(" ")
  xml = "{start}<!DOCTYPE {doctype} [{subset}]><record {attributes}/>"
  found = RecordXml.read(xml) catch _ {
    expect definitions.any(it => not it.is_supported)
    return
  }

  expect records.rewrite(xml, found, []).into_text()?.count("Café") == definitions.size
}
