expect parse("star-4-75") == [Shot { aim: 75, bounces: 4, frost: :star }]

test "shots read back as they were written, up to the limit" (shots: List<Shot>) {
  expect parse(write(shots)) == if shots.size <= most_shots { some(shots) } else { none }
}

test "the limit is 99 shots" {
  shot = Shot { aim: 3599, bounces: 12, frost: :plate }
  expect parse(write(List.filled(99, shot)))?.size == 99
  expect parse(write(List.filled(100, shot))) is none
}

test "garbled shots are refused" {
  text = each("star", "star-4", "hail-4-75", "star-0-75", "star-13-75", "star-4-3600", "star-4-75_")
  expect parse(text) is none
}
