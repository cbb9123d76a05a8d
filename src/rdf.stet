// Reads RDF/XML as a list of statements, with Python's ElementTree. rdf.py answers the port, and
// knows nothing about SKOS.
import glue

// The object is a URI or a literal's text, and `language` is a literal's xml:lang, or else empty.
// A node without a URI gets a name that begins with "_:".
pub data Statement {
  subject: Text,
  predicate: Text,
  object: Text,
  is_literal: Bool = false,
  language: Text = "",
  is_nested: Bool = false,  // The object is described inside its element.
  is_mixed: Bool = false,   // Its element has both another one and text directly inside it.
}

// A predicate joins these two parts, and no longer shows where they meet.
pub data Name { namespace: Text, local_name: Text }

pub fn Name.uri(self) -> Text { @namespace + @local_name }

// `property_names` has each name once, even that of an attribute that makes no statement.
pub data Document { statements: List<Statement>, property_names: List<Name> }

pub port Rdf {
  read(xml: [u8]) readonly -> Document fails glue.LibraryError
}
