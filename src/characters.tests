test "no digit, punctuation mark or space can be part of a word" {
  for code in 0..0x20000 {
    char = Char.of(u32(code)) else continue
    if char.is_space() or unicode.is_digit(char) or unicode.is_punctuation_or_symbol(char) {
      expect not is_word_char(char)
    }
  }
}
