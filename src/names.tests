test "no character's other spellings make the longest name too long to issue" {
  for code in 0..=0x10ffff {
    char = Char.of(u32(code)) else continue
    apart = unicode.nfd("{char}")
    if apart != "{char}" { expect could_spell_name(apart.repeat(200)) }
  }
}

test "a name that's short enough to store is short enough to search for" {
  for code in 0..=0x10ffff {
    char = Char.of(u32(code)) else continue
    if unicode.nfc("{char}") != "{char}" { expect could_spell_name("{char}".repeat(200)) }
  }
}
