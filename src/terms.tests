test usual_language {
  ""            => ""
  "DUT"         => "nl"
  "nld_Latn_BE" => "nl-latn-be"
  "de_AT"       => "de-at"
  "english"     => "english"
  "x-dut"       => "x-dut"
}
