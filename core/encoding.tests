test "a character's bytes are those of its UTF-8" {
  for code in [0, 0x7f, 0x80, 0xe9, 0x7ff, 0x800, 0x2022, 0xffff] {
    char = Char.of(u32(code)) else panic("it's a character")
    expect [0, 1, 2, 3].filter_map(index => utf8_byte(code, index)) == "{char}".bytes
  }
}
