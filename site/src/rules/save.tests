import ../helpers/games { doily, first_frost }

// People's browsers hold these forms, so they must always be read.
expect parse("") == Save {}
expect parse("star-2-30") == Save { shots: [first_frost] }
expect parse("/star-2-30") == Save { cleared: [first_frost] }
expect parse("plate-4-240/star-2-30") == Save { shots: [doily], cleared: [first_frost] }

test "a save reads back as it was written" (save: Save) { expect parse(write(save)) == save }

test "both flakes can have all 99 shots" {
  save = Save { shots: List.filled(99, doily), cleared: List.filled(99, first_frost) }
  expect parse(write(save)) == save
}

test "a save is refused if either flake is garbled" {
  expect parse(each("hail-2-30/star-2-30", "star-2-30/hail-2-30", "/star-2-30/star-2-30")) is none
}
