fn layout_of(line: [u8], hints: Hints) -> Layout { wide(header.read(line), hints) }

const plain_layout = Layout {
  separator: ',',
  width: 5,
  rpm: 0,
  load: 1,
  coolant: 2,
  coolant_unit: :c,
  fuel_status: none,
  banks: [TrimColumns { short: 3, long: 4 }, none],
}

test "a column is found under the names that loggers give it" {
  names: List<Text> = each(
    ["rpm", "load", "coolant_c", "stft1", "ltft1"],
    ["RPM", "LOAD_PCT", "\"ECT [deg C]\"", "SHRTFT1(%)", "LONGFT1(%)"],
    [
      "Engine RPM(rpm)",
      " Engine Load(%)",
      " Engine Coolant Temperature(°C)",
      " Fuel Trim Bank 1 Short Term(%)",
      "Long term fuel % trim - Bank 1 (%)",
    ],
  )

  separator: Separator = each(',', ';', '\t')
  expect layout_of(names.join("{Char(separator)}"), Hints {})
    == Layout { ..plain_layout, separator }
}

test "a column with a similar name is ignored" {
  line = "rpm,load,coolant_c,stft1,ltft1,Engine Load(Absolute)(%),SHRTFT12"
  expect layout_of(line, Hints {}) == Layout { ..plain_layout, width: 7 }
}

test "the coolant's unit comes from the header, or else from the user" {
  latin1 = concat(["rpm,load,ECT ", [0xb0], "F,stft1,ltft1"])
  expect layout_of(latin1, Hints { coolant_unit: :c }).coolant_unit == :f
  expect layout_of("rpm,load,ect,stft1,ltft1", Hints { coolant_unit: :f }).coolant_unit == :f
  expect layout_of("rpm,load,ect,stft1,ltft1", Hints {}) fails :no_coolant_unit
}

expect layout_of("rpm,load,Coolant (℉),stft1,ltft1", Hints { coolant_unit: :c }).coolant_unit == :f

test "a stated unit wins over the user's, however it's written" {
  (unit, spellings) = each(
    (CoolantUnit.c, ["C", "°C", "ºC", "℃", "deg. C", "Celsius"]),
    (CoolantUnit.f, ["F", "°F", "ºF", "℉", "deg. F", "Fahrenheit"]),
  )

  hints = Hints { coolant_unit: each(none, :c, :f) }
  for spelling in spellings {
    for name in ["Coolant ({spelling})", "ECT [{spelling}]", "coolant_temp_{spelling}"] {
      expect layout_of("rpm,load,{name},stft1,ltft1", hints).coolant_unit == unit
    }
  }
}

test "a coolant column in any other unit isn't its temperature" {
  name = each("Coolant", "ECT") + each(" (%)", "_pct", " [percent]", " (rpm)", " (K)", " (kPa)")
  expect layout_of("rpm,load,{name},stft1,ltft1", Hints { coolant_unit: :c }) fails :missing(
    :coolant
  )
  expect layout_of("rpm,load,coolant_c,stft1,ltft1,{name}", Hints {})
    == Layout { ..plain_layout, width: 6 }
}

test "half of bank 2 is refused, unless the engine has one bank" {
  line = "rpm,load,coolant_c,stft1,ltft1,stft2"
  expect layout_of(line, Hints {}) fails :missing(:ltft2)
  expect layout_of(line, Hints { has_two_banks: false }) == Layout { ..plain_layout, width: 6 }
}

expect layout_of("rpm,load,stft1,ltft1", Hints {}) fails :missing(:coolant)
expect layout_of("rpm,load,coolant_c,coolant_f,stft1,ltft1", Hints {}) fails :repeated(:coolant)
expect layout_of("800,20,90,1.5,3", Hints {}) fails :no_header

test "a column that's named in another script is ignored" {
  line = "Целевой ХХ (rpm),目标怠速 (rpm),ΔRPM,ΔCoolant (°F)"
  expect layout_of("rpm,load,coolant_c,stft1,ltft1,{line}", Hints {})
    == Layout { ..plain_layout, width: 9 }
}
