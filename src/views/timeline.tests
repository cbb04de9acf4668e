import /src/fixtures { night, party, play_until }

test "a timeline shows a spoiled plate, its remake and the landing" {
  var service = night([party(0, [:meat, :fish])])
  service.start_dish(1, :scallops, 0)
  service.start_dish(1, :steak, 9)
  play_until(edit service, 15)
  service.start_table(1)
  play_until(edit service, 30)
  expect timeline(service.tables[0]).lines() == [
    "              19:00     19:10     19:20",
    "  scallops    #~~~#####====x",
    "  steak       .........##~~~~##~~~#===|",
    "  scallops    ...............#~~~#####|",
  ]
}

test "a timeline stops where the table walked out" {
  var service = night([party(0, [:meat, :fish, :fish])])
  service.start_dish(1, :steak, 33)
  play_until(edit service, 39)
  expect timeline(service.tables[0]).lines()[1..] == [
    "  steak       .................................##~~~x",
    "  scallops x2 ......................................",
  ]
}

test "a second batch that was never started has its own row when the table walks out" {
  var service = night([party(0, [:meat, :veg])], portions: 2, menu: [:steak, :risotto])
  for start in [0, 27] {
    play_until(edit service, start)
    service.start_dish(1, :steak, start)
    if start > 0 { service.start_dish(1, :risotto, start) }
    service.play_turn()
    service.bin(1, :steak)
  }

  play_until(edit service, 39)
  expect timeline(service.tables[0]).lines()[3..] == [
    "  risotto     ...........................##~~~~###~~x",
    "  risotto     ......................................",
  ]
}
