test has_confidence {
  "a 0.0"                    => true
  "a 001.000"                => true
  "a 0.99999999999999999999" => true
  "<sil> 0.5 \r"             => true
  "a 1.00000000000000000001" => false
  "a 10.0"                   => false
  "a 1"                      => false
  "a 1."                     => false
  "a .5"                     => false
  "a -0.5"                   => false
  "a 0,5"                    => false
  "a 0.5."                   => false
  "a 1.0e-3"                 => false
  "a\u{a0}0.5"               => false
  "0.5"                      => false
  "a 0.5 b"                  => false
  "a <sil> 0.5"              => false
}

test first_line_start {
  "0 1 a"                         => 0
  "\u{feff}0 1 a"                 => 3
  "\u{feff}\u{feff}0 1 a"         => 6
  "\u{feff}\u{feff}\u{feff}0 1 a" => 6
}
