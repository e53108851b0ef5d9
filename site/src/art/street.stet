// A terrace at night, with a blue window for each set that's tuned in.
const houses = 15
const windows = houses * 3

// The opening audience lights two windows in five.
pub view Street(viewers: Int, opening_audience: Int) {
  live lit = viewers * windows * 2 / (opening_audience * 5)

  <svg class="street" viewBox="0 0 {houses * 90} 110" aria-hidden="true">
    for house in 0..houses {
      <g transform="translate({house * 90} {house * 7 % 3 * 5})">
        <path d="M0 110V34L45 8L62 18V4H74V25L90.5 34V110Z" fill="#1d130f"/>
        <path d="M54 110V76H72V110Z" fill="#33211a"/>
        <Pane x={16} y={42} is_lit={turn(house * 3) < @lit}/>
        <Pane x={52} y={42} is_lit={turn(house * 3 + 1) < @lit}/>
        <Pane x={16} y={74} is_lit={turn(house * 3 + 2) < @lit}/>
      </g>
    }
  </svg>
}

// The windows light up in a scattered order. Each gets its own turn, since 19 is prime to 45.
fn turn(window: Int) -> Int { window * 19 % windows }

view Pane(x: Int, y: Int, is_lit: Bool) {
  <rect x={x} y={y} width="22" height="20" rx="2" class.lit={is_lit}/>
  <path d="M{x + 11} {y}v20m-11-10h22" stroke="#1d130f" stroke-width="2"/>
}
