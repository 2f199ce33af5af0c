test "no letter of any script is dropped from a name, but for two that stand for °" {
  set_time_limit(120s)
  for code in 0x80..0x110000 {
    letter = Char.of(u32(code)) else continue
    if not unicode.is_letter(letter) { continue }
    expect (code, identify("{letter}rpm") is none) == (code, letter is not ('º' | 'ᵒ'))
  }
}

test "a letter of another script makes any known name another one, wherever it is" {
  // The last two are é in Latin-1, and Ц in Windows-1251.
  letter: List<u8> = each(copy "Δ".bytes, copy "速".bytes, [0xe9], [0xd6])
  for name, _ in known_names {
    for at in 0..=name.size {
      expect (name, at, identify(concat([name[..at], letter, name[at..]]))) == (name, at, none)
    }
  }
}
