// The finished dishes. Each stands on the origin, and is about 130 wide and up to 100 tall.
import ../rules/dishes { Dish }

pub view DishPicture(dish: Dish) {
  <svg class="food" viewBox="-72 -102 144 108" aria-hidden="true"><Plated dish={dish}/></svg>
}

pub view Plated(dish: Dish) {
  <g class="inked">
    <path d="M-66-8H66Q58 1 40 1H-40Q-58 1-66-8Z" fill="#fff"/>
    match dish {
      :pie => <Pie/>
      :omelette => <Omelette/>
      :tarts => <Tarts/>
      :spaghetti => <Spaghetti/>
      :pancakes => <Pancakes/>
      :pizza => <Pizza/>
      :macaroni => <Macaroni/>
      :crumble => <Crumble/>
      :lemon_pie => <LemonPie/>
      :lasagne => <Lasagne/>
      :trifle => <Trifle/>
      :souffle => <Souffle/>
      :wellington => <Wellington/>
      :alaska => <Alaska/>
      :tower => <Tower/>
    }
  </g>
}

view Sprig(x: Int, y: Int) {
  <path d="M{x} {y}q-15 1-15-11q13-1 15 11q1-14 15-13q0 13-15 13Z" fill="#5f9a36"/>
}

view Pie() {
  <path d="M-50-38Q-42-72 0-72T50-38Z" fill="#e2a03f"/>
  <path d="M-52-38H52L43-8H-43Z" fill="#1f7a78"/>
  for at in 0..9 {
    <circle cx={at * 13 - 52} cy="-38" r="7.5" fill="#f0bd62"/>
  }
  <path d="M-18-60l-5 7M0-63v9M18-60l5 7"/>
  <path class="steam" d="M-10-79q-6-6 0-10t0-9M10-79q-6-6 0-10t0-9"/>
}

view Omelette() {
  <path d="M-54-9Q-46-58 4-56T55-9Z" fill="#f2b632"/>
  <path d="M-54-9Q-36-46 6-46T55-9Z" fill="#fbd95e"/>
  <path d="M-24-22h7M8-19h9M24-28h5" stroke="#d98f24"/>
  <Sprig x={0} y={-34}/>
}

view Tarts() {
  <Tart x={-30} y={-8} jam="#c92a3a"/>
  <Tart x={30} y={-8} jam="#6d2d6b"/>
  <Tart x={0} y={-37} jam="#f08a24"/>
}

view Tart(x: Int, y: Int, jam: Literal) {
  <g transform="translate({x} {y})">
    <path d="M-28-20L-20 0H20L28-20Z" fill="#e2a03f"/>
    <ellipse cy="-20" rx="28" ry="10" fill="#f5cf85"/>
    <ellipse cy="-21" rx="19" ry="6" fill={jam}/>
  </g>
}

view Spaghetti() {
  <path d="M-52-9Q-48-60 0-60T52-9Z" fill="#f7d678"/>
  <path
    d="M-42-11q2-30 26-34M-30-11q0-22 22-26M42-11q-2-30-26-34M30-11q0-22-22-26M-17-11q17-26 34 0"
    stroke="#cf9a2e"
  />
  <path d="M-30-50q10-20 30-18t30 18q-2 12-14 7q-6 12-17 3q-10 8-15-3q-12 4-14-7Z" fill="#d63d26"/>
  <Sprig x={0} y={-63}/>
}

view Pancakes() {
  for at in 0..5 {
    <rect x={at % 2 * 4 - 48} y={-19 - at * 10} width="92" height="11" rx="5.5" fill="#eebb62"/>
  }
  <path d="M-32-60H32v14q-4 7-8 0v-4H8v20q-5 8-10 0v-20h-18v8q-6 7-12-2Z" fill="#a9561b"/>
  <rect x="-10" y="-70" width="20" height="10" rx="2" fill="#fdeea0"/>
}

view Pizza() {
  <ellipse cy="-42" rx="58" ry="35" fill="#e8ac50"/>
  <ellipse cy="-43" rx="48" ry="27" fill="#d63d26"/>
  <path d="M-30-48h6M-4-59h6M22-50h7M-16-31h7M14-32h6M-3-45h1" stroke="#fff3d1" stroke-width="12"/>
  <Sprig x={-14} y={-44}/>
  <Sprig x={22} y={-34}/>
}

view Macaroni() {
  <path d="M-50-38q0-18 18-16q8-14 24-7q14-9 26 2q28-4 32 21Z" fill="#f7c53d"/>
  <path
    d="M-36-44q4-7 10-2M-14-51q6-5 11 1M8-45q5-8 11-3M28-48q6-2 8 4"
    stroke="#c9740f"
    stroke-width="4"
  />
  <path d="M-62-40H62v8h-8L48-8H-48L-54-32h-8Z" fill="#d9601f"/>
  <path d="M14-40v13q5 7 10 0v-13Z" fill="#f7c53d"/>
}

view Crumble() {
  for at in 0..7 {
    <circle cx={at * 13 - 39} cy={(at - 3).abs() * 4 - 54} r="13" fill="#d9a055"/>
  }
  <path d="M-20-62q20-18 40 0q4 16-6 20h-28q-10-4-6-20Z" fill="#fde27a"/>
  <path d="M-56-44H56Q52-8 28-8H-28Q-52-8-56-44Z" fill="#7c9a3d"/>
  <path d="M-34-28H34" stroke="#fff6dd" stroke-width="6" stroke-dasharray="0 17"/>
}

view LemonPie() {
  <path
    d="M-50-42q-2-16 8-26q2 10 12 8q0-14 10-22q2 12 11 10q2-12 11-19q1 16 9 19q8-2 12-11q8 10 8 23q8 0 12-9q10 12 7 27Z"
    fill="#fff6e4"
  />
  <path d="M-41-60v6M-20-73v7M2-81v8M23-73v7M42-60v6" stroke="#d2913f" stroke-width="4"/>
  <rect x="-52" y="-44" width="104" height="16" rx="3" fill="#fbdc3c"/>
  <path d="M-56-30H56L47-8H-47Z" fill="#e2a03f"/>
  <path d="M-34-25l2 12M-17-25l1 12M0-25v12M17-25l-1 12M34-25l-2 12" stroke="#a9661b"/>
}

view Lasagne() {
  for at in 0..3 {
    <rect x="-40" y={-24 - at * 16} width="80" height="11" rx="4" fill="#b43a22"/>
    <rect x="-45" y={-15 - at * 16} width="90" height="7" rx="3" fill="#fbe6a6"/>
  }
  <path d="M-46-64H46v16q-5 6-9-5H-14v9q-5 7-10 0v-9H-46Z" fill="#f3b73a"/>
  <Sprig x={4} y={-63}/>
}

view Trifle() {
  <path d="M-22-8q18-3 17-14H5q-1 11 17 14Z" fill="#d8eef0"/>
  for at in 0..5 { <circle cx={at * 17 - 34} cy="-76" r="11" fill="#fff"/> }
  <path d="M-44-74H44V-40Q44-20 20-20H-20Q-44-20-44-40Z" fill="#e2a03f"/>
  <rect x="-44" y="-56" width="88" height="18" fill="#d02f4d"/>
  <rect x="-44" y="-74" width="88" height="18" fill="#fde27a"/>
  for at in 0..3 {
    <circle cx={at * 25 - 25} cy="-89" r="5.5" fill="#d02f4d"/>
  }
}

view Souffle() {
  <path d="M-35-46L-39-76H39L35-46Z" fill="#fadb7c"/>
  <path d="M-44-76q2-18 44-18t44 18q-12 8-24 3q-20 8-40 0q-12 5-24-3Z" fill="#d98f2f"/>
  <rect x="-39" y="-48" width="78" height="40" rx="5" fill="#fff"/>
  <path d="M-26-39v23M-13-39v23M0-39v23M13-39v23M26-39v23" stroke="#c9bba8"/>
}

view Wellington() {
  <path d="M30-62H-30Q-58-62-58-34T-34-8H30Z" fill="#dc9535"/>
  <path
    d="M-48-50l34 38M-30-58l36 40M-8-58l16 18M-50-22l34-36M-34-12l40-44M-12-12l16-18"
    stroke="#f7d488"
    stroke-width="4"
  />
  <ellipse cx="31" cy="-35" rx="25" ry="27" fill="#f5cf85"/>
  <ellipse cx="31" cy="-35" rx="19" ry="21" fill="#5d3b26"/>
  <ellipse cx="31" cy="-35" rx="13" ry="15" fill="#e0666a"/>
}

view Alaska() {
  <path
    class="flicker"
    d="M-44-30q-14-26 2-46q2 12 12 12q-4-20 12-32q2 14 12 14q2-12 12-18q0 16 10 20q8-2 10-12q12 14 6 30q8-2 12-10q12 22 0 42Z"
    fill="#63b4f2"
    stroke="none"
  />
  <path d="M-52-9Q-52-68 0-68T52-9Z" fill="#fff6e4"/>
  <path
    d="M-38-14q0-30 22-44M-19-14q-1-26 12-44M0-14v-44M19-14q1-26-12-44M38-14q0-30-22-44"
    stroke="#d2913f"
    stroke-width="4"
  />
}

view Tower() {
  for row in 0..5 {
    for at in 0..5 - row {
      <circle cx={at * 20 + row * 10 - 40} cy={-19 - row * 17} r="11" fill="#e8ac50"/>
    }
  }
  <path
    d="M-48-20Q20-20 40-42Q-10-36-30-56Q10-56 20-74Q0-72-10-88"
    stroke="#fff0b8"
    stroke-width="2"
  />
}
