test "a degree sign isn't a letter, however it's written" {
  in_utf8 = "° º ˚ ᵒ Â° Âº Ã‚Â° ï¿½ \u{fffd}".words().map(sign => copy sign.bytes)
  unit = each(CoolantUnit.all)
  for sign in in_utf8 + [[0xb0], [0xba]] {
    expect vocabulary.recognize(concat(["Coolant (", sign, "{unit.name})"]))?.coolant_unit == unit
    expect of_long_row(SensorName { sensor: :coolant }, concat([sign, unit.name]), Hints {}) == unit
  }
}
