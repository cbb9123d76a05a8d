<?xml version="1.0" encoding="UTF-8"?>
<rdf:RDF xmlns:rdf="http://www.w3.org/1999/02/22-rdf-syntax-ns#"
         xmlns:skos="http://www.w3.org/2004/02/skos/core#"
         xmlns:dcterms="http://purl.org/dc/terms/"
         xmlns:owl="http://www.w3.org/2002/07/owl#">
  <skos:Concept rdf:about="term:1">
    <skos:prefLabel xml:lang="nl">gebouw</skos:prefLabel>
    <skos:prefLabel xml:lang="en">building</skos:prefLabel>
  </skos:Concept>
  <skos:Concept rdf:about="term:2">
    <skos:prefLabel xml:lang="nl">windmolen</skos:prefLabel>
    <skos:prefLabel xml:lang="en">windmill</skos:prefLabel>
    <skos:broader rdf:resource="term:1"/>
  </skos:Concept>
  <skos:Concept rdf:about="term:3">
    <skos:prefLabel xml:lang="nl">wiekenmolen</skos:prefLabel>
    <owl:deprecated>true</owl:deprecated>
    <dcterms:isReplacedBy rdf:resource="term:2"/>
  </skos:Concept>

  <!-- A split, which leaves two terms with the same alternative label. -->
  <skos:Concept rdf:about="term:4">
    <skos:prefLabel xml:lang="nl">schaal</skos:prefLabel>
    <owl:deprecated>true</owl:deprecated>
    <dcterms:isReplacedBy rdf:resource="term:5"/>
    <dcterms:isReplacedBy rdf:resource="term:6"/>
  </skos:Concept>
  <skos:Concept rdf:about="term:5">
    <skos:prefLabel xml:lang="nl">weegschaal</skos:prefLabel>
    <skos:prefLabel xml:lang="en">scales</skos:prefLabel>
    <skos:altLabel xml:lang="nl">schaal</skos:altLabel>
  </skos:Concept>
  <skos:Concept rdf:about="term:6">
    <skos:prefLabel xml:lang="nl">dienschaal</skos:prefLabel>
    <skos:altLabel xml:lang="nl">schaal</skos:altLabel>
  </skos:Concept>

  <!-- A loop: each of these is under the other. -->
  <skos:Concept rdf:about="term:7">
    <skos:prefLabel xml:lang="nl">aardewerk</skos:prefLabel>
    <skos:prefLabel xml:lang="en">earthenware</skos:prefLabel>
    <skos:broader rdf:resource="term:8"/>
  </skos:Concept>
  <skos:Concept rdf:about="term:8">
    <skos:prefLabel xml:lang="nl">keramiek</skos:prefLabel>
    <skos:prefLabel xml:lang="en">ceramics</skos:prefLabel>
    <skos:broader rdf:resource="term:7"/>
  </skos:Concept>
</rdf:RDF>
