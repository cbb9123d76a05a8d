# Museum Thesaurus Cleanup

Audits a bilingual SKOS vocabulary, and updates collection records to its current terms.
