test "names match whatever their case, and however an accent was typed" {
  expect name_key("RU\u{308}TI  am See") == name_key("Rüti am See")
  expect name_key("Ruti") != name_key("Rüti")
}
