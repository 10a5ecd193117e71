test "the usual summaries of blocks name no guest" {
  summary = each("", "Blocked", "Airbnb (Not available)", "CLOSED - Not  available")
  expect not Wording([]).names_guest(summary)
}

test "any other summary does, even if a block's word is part of one of its own" {
  expect Wording([])
    .names_guest(each("Reserved", "Ann Blockley", "Available", "No disponible", "山田"))
}

test "a site can have phrases of its own" {
  wording = Wording(["não disponível"])
  expect not wording.names_guest("NÃO DISPONÍVEL.") and not wording.names_guest("Blocked")
  expect wording.names_guest("Reservado")
}
