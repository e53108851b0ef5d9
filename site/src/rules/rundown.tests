test "six hours of pie don't fit in twelve minutes" {
  scenes = script([Course { dish: :pie }])
  expect spare_seconds(scenes, :lunchtime) == 720 - 21_600 - 40
  expect Rundown.fit(scenes, :lunchtime) is none
}

test "a short script is padded out to the second" {
  rundown = Rundown.fit(script([Course.without_long_waits(:pie)]), :lunchtime) else panic("it fits")

  // That's 495 seconds of work, three reveals, the serving, the titles and the credits.
  expect rundown.scenes[rundown.scenes.size - 2..]
    == [Scene.padding(720 - 495 - 30 - 45 - 40), Scene.credits]
}

test "a script that fits exactly gets no padding, and one second more is refused" {
  expect Rundown.fit([:padding(700)], :lunchtime)?.scenes.size == 2
  expect Rundown.fit([:padding(701)], :lunchtime) is none
}

test "a scene is on air from its first second to its last" {
  rundown = Rundown.fit([:titles], :lunchtime) else panic("it fits")
  expect [0, 19, 20, 699, 700, 720].map(second => rundown.index_at(second)) == [0, 0, 1, 1, 2, 2]
  expect start_of(rundown.scenes, 2) == 700
}

test "a saved running order is refused if it's a second over or under" {
  saved = json.encode(Rundown.fit([:titles], :lunchtime) else panic("it fits"))
  seconds = each(679, 680, 681)
  expect (json.try_decode<Rundown>(saved.replace("680", "{seconds}")) is none) == (seconds != 680)
}
