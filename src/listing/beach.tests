test "a distance in units is rounded up" {
  minutes = Scale.units(Unit { unit: "min_walk", metres: 80 })
  expect distance_on(minutes, 240) == Distance { code: "min_walk", count: 3, within_metres: 240 }
  expect distance_on(minutes, 241) == Distance { code: "min_walk", count: 4, within_metres: 320 }
  expect distance_on(minutes, 1)?.count == 1
  expect distance_on(minutes, 0)?.count == 0
}

test "a distance gets the nearest band that holds it, in whatever order the bands come" {
  scale = json.decode<Scale>(
    `{"type":"bands","bands":[{"code":"WALK","up_to_metres":1000},{"code":"FRONT","up_to_metres":50}]}`
  )
  expect distance_on(scale, 50)?.code == "FRONT"
  expect distance_on(scale, 51)?.code == "WALK"
  expect distance_on(scale, 1001) is none
}
