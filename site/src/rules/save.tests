const stars = Shot { aim: 30, bounces: 2, frost: :star }
const plates = Shot { aim: 240, bounces: 4, frost: :plate }

// People's browsers hold these forms, so they must always be read.
expect parse("") == Save {}
expect parse("star-2-30") == Save { shots: [stars] }
expect parse("/star-2-30") == Save { cleared: [stars] }
expect parse("plate-4-240/star-2-30") == Save { shots: [plates], cleared: [stars] }

test "a save reads back as it was written" (save: Save) { expect parse(write(save)) == save }

test "both flakes can have all 99 shots" {
  save = Save { shots: List.filled(99, plates), cleared: List.filled(99, stars) }
  expect parse(write(save)) == save
}

test "a save is refused if either flake is garbled" {
  expect parse(each("hail-2-30/star-2-30", "star-2-30/hail-2-30", "/star-2-30/star-2-30")) is none
}
