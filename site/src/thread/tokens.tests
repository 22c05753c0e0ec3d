test parts_of {
  "\tret  = a->b;"  => ["ret", "=", "a->b;"]
  "it’s\u{a0}“so”"  => ["it's", "\"so\""]
  "a > b >> c >= d" => ["a", "b", "c", ">=", "d"]
  "[...]"           => []
  "Wait..."         => ["Wait..."]
  "No."             => ["No."]
}
