<?xml version="1.0" encoding="UTF-8"?>
<records>
  <record id="SK-101">
    <title>Molen bij Wijk</title>
    <subject ref="term:1">gebouw</subject>
    <subject ref="term:3">wiekenmolen</subject>
  </record>
  <record id="BK-202">
    <title>Schaal met molen</title>
    <subject ref="term:4">schaal</subject>
    <subject ref="term:7">aardewerk</subject>
    <subject ref="term:8">keramiek</subject>
    <subject xml:lang="en">Windmill</subject>
  </record>
  <record id="BK-203">
    <title>Koperen schaal</title>
    <subject ref="term:4">schaal</subject>
  </record>
  <record id="BK-204">
    <title>Schaal uit een apotheek</title>
    <subject>schaal</subject>
  </record>
</records>
