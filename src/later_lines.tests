test "a comment in another script can't hide a header" {
  layout = layouts.wide(header.read("rpm,load,coolant_c,stft1,ltft1"), Hints {})
  comment = each("# конецcoolant_f,Drehzahl", "# 负荷 load,转速 rpm,水温 ect℃,短 stft1,长 ltft1")
  expect check_comment(comment, :untimed(layout), Hints {}) fails :commented_header
  check_comment("# Целевой ХХ (rpm),load", :untimed(layout), Hints {})
}
