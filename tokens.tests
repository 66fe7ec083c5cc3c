// Whatever isn't ASCII may be invisible, or look like something else, so it can't be relied on.
test "no two stray characters are described alike, to a reader who only makes out ASCII" {
  set_time_limit(120s)
  var legible = Set<List<u8>>()
  for code_point in 0..=0x10ffff {
    character = Char.of(u32(code_point)) else continue
    expect legible.add("{Token.stray(character)}".bytes.filter(byte => byte is ' '..='~'))
  }
}
