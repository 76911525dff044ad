test "an invisible character changes no name, wherever it falls" {
  invisible = each("\u{200b}", "\u{feff}", "\u{ad}", "\u{200e}", "\u{34f}", "\u{3164}", "\u{e0041}")
  name = " Se\u{301}rum  A "
  at = each(0..=name.size)
  start = name.first_bytes(at)
  expect key_of("{start}{invisible}{name[start.size..]}") == key_of("sérum a")
  expect key_of("Pool{invisible}A") != key_of("Pool A")
}
