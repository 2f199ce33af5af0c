test "a comment in another script can't hide a header" {
  plain_layout = layouts.wide(read("rpm,load,coolant_c,stft1,ltft1"), Hints {})
  comment = each("# конецcoolant_f,Drehzahl", "# 负荷 load,转速 rpm,水温 ect℃,短 stft1,长 ltft1")
  expect check_comment(comment, plain_layout, Hints {}) fails :commented_header
  check_comment("# Целевой ХХ (rpm),load", plain_layout, Hints {})
}
