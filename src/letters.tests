fn folded(spelling: Str) -> Text? { text(try of_spelling(spelling)) }

test "case and every Portuguese accent are ignored" {
  expect folded("áàâãéêíóôõúüç") == "AAAAEEIOOOUUC"
  expect folded("ÁÀÂÃÉÊÍÓÔÕÚÜÇ") == "AAAAEEIOOOUUC"
  expect folded("azAZ") == "AZAZ"
}

test "an accent may be a separate character" { expect folded("mac\u{327}a\u{303}") == "MACA" }

test "spaces, hyphens, apostrophes and periods take no cell" {
  expect folded("São Paulo") == "SAOPAULO"
  expect folded("pau-d'água") == "PAUDAGUA"
  expect folded("d’água") == "DAGUA"
  expect folded("d´água") == "DAGUA"
  expect folded("S.A.") == "SA"
}

test "a spelling with any other character can't go in a grid" {
  expect folded(each("3D", "casa;50", "straße", "дом", "a\tb")) is none
  expect folded(each("d‘água", "dʼágua", "d`água", "Rio–Niterói", "ma\u{ad}çã")) is none
}
