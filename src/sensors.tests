test is_open_loop {
  "2"                             => false
  "16"                            => false
  " Closed loop, using O2 sensor" => false
  "CL-Fault"                      => false
  ""                              => none
  "4"                             => true
  "Open loop due to engine load"  => true
  "OL"                            => true
}
