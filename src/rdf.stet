// Reads RDF/XML as a list of statements, with Python's ElementTree. rdf.py answers the port, and
// knows nothing about SKOS.
import glue

// The object is a URI or a literal's text, and `language` is a literal's xml:lang, or else empty.
// A node without a URI gets a name that begins with "_:".
pub data Statement {
  subject: Text,
  predicate: Text,
  object: Text,
  is_literal: Bool = false,
  language: Text = "",
}

pub port Rdf {
  read(xml: [u8]) readonly -> List<Statement> fails glue.LibraryError
}
