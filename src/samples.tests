// Helpers that build vocabularies for the tests.
import ./rdf { Rdf }
import ./skos
import ./vocabulary { Vocabulary }

// Wraps concepts in a vocabulary file.
pub fn skos_file(body: Str) -> Text {
  """
    <rdf:RDF xmlns:rdf="http://www.w3.org/1999/02/22-rdf-syntax-ns#"
      xmlns="http://www.w3.org/2004/02/skos/core#" xmlns:dct="http://purl.org/dc/terms/"
      xmlns:owl="http://www.w3.org/2002/07/owl#">{body}</rdf:RDF>
    """
}

pub fn concept(uri: Str, dutch: Str, english: Str, links: Str = "") -> Text {
  "<Concept rdf:about='{uri}'>{labels(dutch, english)}{links}</Concept>"
}

pub fn untyped(uri: Str, dutch: Str, english: Str, links: Str = "") -> Text {
  "<rdf:Description rdf:about='{uri}'>{labels(dutch, english)}{links}</rdf:Description>"
}

pub fn labels(dutch: Str, english: Str) -> Text {
  "<prefLabel xml:lang='nl'>{dutch}</prefLabel><prefLabel xml:lang='en'>{english}</prefLabel>"
}

// Returns a link whose targets are the members of a list, such as an rdf:Bag.
pub fn listed(link: Str, list: Str, uris: [Str]) -> Text {
  members = uris.map(uri => "<rdf:li rdf:resource='{uri}'/>").join("")
  "<{link}><{list}>{members}</{list}></{link}>"
}

// Writes a vocabulary file from a short form, such as "mill ^building; molen >mill; hut retired".
// Each term has its URI, and then any of ^BROADER, _NARROWER, >SUCCESSOR, retired, LANGUAGE=LABEL
// for a preferred label and LANGUAGE~LABEL for another. In a label, _ stands for a space.
pub fn short_skos(short_form: Str) -> Text {
  var body = ""
  for entry in short_form.split(';') {
    words = entry.words().list()
    uri = words.first() else continue
    properties = words[1..].map(word => property_for(word)).join("")
    body.add("<Concept rdf:about='{uri}'>{properties}</Concept>")
  }

  skos_file(body)
}

fn property_for(word: Str) -> Text {
  if word.strip_prefix("^") is some(uri) { return "<broader rdf:resource='{uri}'/>" }
  if word.strip_prefix("_") is some(uri) { return "<narrower rdf:resource='{uri}'/>" }
  if word.strip_prefix(">") is some(uri) { return "<dct:isReplacedBy rdf:resource='{uri}'/>" }
  if word == "retired" { return "<owl:deprecated>true</owl:deprecated>" }
  (element, mark) = if word.has('=') { ("prefLabel", "=") } else { ("altLabel", "~") }
  (language, some(label)) = word.cut_text(mark) else panic("a word of the short form")
  "<{element} xml:lang='{language}'>{label.replace("_", " ").replace("<", "&lt;")}</{element}>"
}

pub fn vocabulary_of(short_form: Str) -> Vocabulary {
  skos.read_vocabulary(Rdf.read(short_skos(short_form)))
}
