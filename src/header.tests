test "a degree sign isn't a letter, however it's written" {
  in_utf8 = "° º ˚ ᵒ Â° Âº Ã‚Â° ï¿½ \u{fffd}".words().map(sign => copy sign.bytes)
  unit = each(CoolantUnit.all)
  for sign in in_utf8 + [[0xb0], [0xba]] {
    expect recognize(concat(["Coolant (", sign, "{unit.name})"]))?.coolant_unit == unit
    expect row_unit(SensorName { sensor: :coolant }, concat([sign, unit.name]), Hints {}) == unit
  }
}

test "a comment in another script can't hide a header" {
  plain_layout = layouts.wide(read("rpm,load,coolant_c,stft1,ltft1"), Hints {})
  comment = each("# конецcoolant_f,Drehzahl", "# 负荷 load,转速 rpm,水温 ect℃,短 stft1,长 ltft1")
  expect check_comment(comment, plain_layout, Hints {}) fails :commented_header
  check_comment("# Целевой ХХ (rpm),load", plain_layout, Hints {})
}
