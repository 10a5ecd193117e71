test "the usual summaries of blocks name no guest" {
  expect not names_guest(
    each("", "Blocked", "Airbnb (Not available)", "CLOSED - Not  available"),
    [],
  )
}

test "any other summary does, even if a block's word is part of one of its own" {
  expect names_guest(each("Reserved", "Ann Blockley", "Available", "No disponible", "山田"), [])
}

test "a site can have phrases of its own" {
  expect not names_guest("NÃO DISPONÍVEL.", ["não disponível"])
  expect not names_guest("Blocked", ["não disponível"])
  expect names_guest("Reservado", ["não disponível"])
}
