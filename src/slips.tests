// Writes a vocabulary's facts with the slips that a person or an export might make. The file may be
// refused, but it's never taken to say something else.
import ./rdf { Rdf }
import ./records { Tag }
import ./revision
import ./rulings { Rulings }
import ./samples { skos_file }
import ./skos
import ./vocabulary { Vocabulary }

fn vocabulary_unless_refused(body: Str) -> Vocabulary? {
  xml = skos_file(body).replace("<rdf:RDF xmlns:rdf", "<rdf:RDF xml:base='http://m/' xmlns:rdf")
  skos.read_vocabulary(Rdf.read(xml)) catch _ { return none }
}

// LINK stands for the property, and FROM and TO for the relative URIs of its ends.
const miswritten_links: List<Text> = [
  "<LINK>TO</LINK>",
  "<LINK>the label of TO</LINK>",
  "<LINK>see: http://m/TO</LINK>",
  "<LINK>http://m/TO http://m/other</LINK>",
  "<LINK>http://m/TO&#160;</LINK>",
  "<LINK>&lt;http://m/TO></LINK>",
  "<LINK resource='TO'/>",
  "<LINK rdf:about='TO'/>",
  "<LINK rdf:about='TO'>label</LINK>",
  "<LINK rdf:nodeID='TO'/>",
  "<LINK><rdf:Bag><rdf:li rdf:resource='TO'/></rdf:Bag></LINK>",
  "<links><LINK rdf:resource='TO'/></links>",
  "<LINK rdf:resource='a'><rdf:Description rdf:about='TO'/></LINK>",
  "<related rdf:resource='a'><LINK rdf:resource='TO'/></related>",
  "<Concept rdf:about='FROM'><LINK rdf:resource='TO'/></Concept>",
  "<rdf:Description rdf:about='FROM' LINK='http://m/TO'/>",
  "</Concept><LINK rdf:resource='TO'/><Concept rdf:about='FROM'>",
]

test "no slip in a link lets a split term be replaced" {
  slip = each(miswritten_links)
  (from, property, to) = each(("old", "dct:isReplacedBy", "b"), ("b", "dct:replaces", "old"))
  link = slip.replace("LINK", property).replace("FROM", from).replace("TO", to)
  body = """
    {each("", "<Concept rdf:about='old'/>")}
    <Concept rdf:about='a'><dct:replaces rdf:resource='old'/></Concept>
    <Concept rdf:about='{from}'>{link}</Concept>
    """
  vocabulary = vocabulary_unless_refused(body) else return
  expect revision.decide(vocabulary, Rulings.empty(), "A", [Tag { uri: "http://m/old" }])
    is [:queue(:split(_))]
}

test "a label is never read as anything but its words" {
  slip = each(
    "<LABEL>wind<i>molen</i></LABEL>",
    "<LABEL rdf:parseType='Literal'>wind<i>molen</i></LABEL>",
    "<LABEL>wind<!-- sic -->molen</LABEL>",
    "<LABEL rdf:resource='labels/1'>windmolen</LABEL>",
    "<LABEL rdf:nodeID='first'>windmolen</LABEL>",
    "<LABEL rdf:value='windmolen'/>",
    "<LABEL rdf:parseType='Resource'><rdf:value>windmolen</rdf:value></LABEL>",
    "<LABEL><rdf:Alt><rdf:li>windmolen</rdf:li></rdf:Alt></LABEL>",
  )
  label = slip.replace("LABEL", each("prefLabel", "altLabel", "hiddenLabel"))
  vocabulary = vocabulary_unless_refused("<Concept rdf:about='a'>{label}</Concept>") else return
  expect vocabulary.terms[0].labels.map(it => it.text) == ["windmolen"]
}

test "a deprecated term stays current only if the value is false or blank" {
  word = each("yes", "TRUE", "2019-01-01", "-1")
  slip = each(
    "<owl:deprecated>{word}</owl:deprecated>",
    "<owl:deprecated value='{word}'/>",
    "<owl:deprecated rdf:resource='{word}'/>",
    "<owl:deprecated><rdf:value>{word}</rdf:value></owl:deprecated>",
  )
  vocabulary = vocabulary_unless_refused("<Concept rdf:about='a'>{slip}</Concept>") else return
  expect vocabulary.terms[0].status == :retired
}
