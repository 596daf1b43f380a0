test parse_thousandths {
  "0", 9000                       => 0
  "1.5", 9000                     => 1500
  "1.23400", 9000                 => 1234
  "9", 9000                       => 9000
  "9.001", 9000                   => none
  "99999999999999999999999", 9000 => none
  "-0.001", 9000                  => none
  "1.2345", 9000                  => none
  "1e0", 9000                     => none
  "+5", 9000                      => none
  ".5", 9000                      => none
  "5.", 9000                      => none
  "", 9000                        => none
}
