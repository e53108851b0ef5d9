import ./course { Scene }

fn watch(scene: Scene, close_ups: [Size] = []) -> List<Size> {
  audience(Rundown.fit([scene], :lunchtime) else panic("it fits"), [], close_ups, false)
}

const searing = Scene.cook(:pie, :sear_beef, :steady)
const setting = Scene.cook(:omelette, :set_omelette, :steady)

test "good television draws viewers, and dull work or a wait loses them" {
  expect watch(searing)[..2] == [100_000, 100_000 + 96_000 / 70]
  expect watch(:cook(:pie, :trim_beef, :steady))[1] == 99_500
  expect watch(:cook(:spaghetti, :salt_water, :steady))[1] == 100_000 - 2000 / 70
  expect watch(setting)[..3] == [100_000, 99_500, 99_002]
  expect watch(:padding(60))[1] == 99_500
}

test "a close-up doubles the effect of a scene, good or bad" {
  expect watch(searing, close_ups: [0])[1] == 100_000 + 192_000 / 70
  expect watch(setting, close_ups: [0])[1] == 99_000
}

test "a close-up doesn't change what has already gone out" {
  expect watch(searing, close_ups: [30])[..31] == watch(searing)[..31]
}

expect [9, 10, 34, 35].map(second => is_close_up([10], second)) == [false, true, true, false]
expect rating([1000, 2000, 8000]) == 3000
