test "a full race refuses a new boat, but still corrects a rating" {
  var race = Race {}
  for number in 0..max_boats { race.enter("GBR{number}", 1) }
  expect race.enter("USA1", 1) fails :full

  race.enter("GBR7", 0.95)
  expect race.boats.get("GBR7") == Boat { rating: 0.95 }
}
