test layout_of {
  "AB-1234"       => "w-w"
  "x-9z"          => "w-w"
  ""              => ""
  " a  b--"       => " w  w--"
  "é€\t5\u{a0}_w" => "w_w"
}
