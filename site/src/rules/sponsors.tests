import ./course { Course }
import ./rundown { script }

fn payments(menu: [Course]) -> List<Int> {
  Sponsor.all.map(sponsor => sponsor.pays_for(script(menu)))
}

expect payments([Course.without_long_waits(:pie)]) == [400, 600, 1000, 0, 1200]
expect payments([Course.without_long_waits(:trifle)]) == [1600, 600, 1000, 3500, 1200]

test "sponsors don't pay for what only happens backstage" {
  course = Course { dish: :wellington, skipped: [:rub_pastry, :sear_fillet] }
  expect payments([course]) == [0, 600, 0, 0, 800]
}
