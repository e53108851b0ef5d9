// What's read back from the browser's storage, and what's refused.
import json
import ./series { Series }

// The first release wrote these, so don't make them afresh. They follow a second episode, of jam
// tarts at teatime, with a sponsor, a new oven and a close-up.
const planning: Str = embed "first_saves/planning.json"
const on_air: Str = embed "first_saves/on_air.json"
const reviewing: Str = embed "first_saves/reviewing.json"

test "a series that the first release saved plays on as it did then" {
  var series = json.decode<Series>(planning)
  series.go_on_air()
  series.call_close_up(100)
  expect series == json.decode<Series>(on_air)
  series.wrap()
  expect series == json.decode<Series>(reviewing)
}
