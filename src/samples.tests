// Helpers that build vocabularies for the tests.

// Wraps concepts in a vocabulary file.
pub fn skos_file(body: Str) -> Text {
  """
    <rdf:RDF xmlns:rdf="http://www.w3.org/1999/02/22-rdf-syntax-ns#"
      xmlns="http://www.w3.org/2004/02/skos/core#" xmlns:dct="http://purl.org/dc/terms/"
      xmlns:owl="http://www.w3.org/2002/07/owl#">{body}</rdf:RDF>
    """
}
