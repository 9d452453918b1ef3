test "names match whatever their case, and however an accent was typed" {
  expect name_key("RU\u{308}TI  am See") == name_key("Rüti am See")
  expect name_key("Ruti") != name_key("Rüti")
}

test "a name has the same key whether or not it's tidied first" {
  piece =
    each("", " ", "  ", "\t", "\u{a0}", "\u{3000}", "\u{ad}", " \u{200b} ", "\u{200c}", "\u{308}")
  name = each("*Au", "A*u", "Au*", "La *Tour", "*").replace("*", piece)
  expect name_key(name) == unicode.name_key(single_spaced(without_invisibles(name)))
}
