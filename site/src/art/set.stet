// The kitchen sets, which are 640 wide and 400 tall. Each slot has its own, grander than the last.
import ../rules/slots { Slot }

// The studio clock shows `second`, and the oven glows while something is baking on air.
pub view Backdrop(slot: Slot, second: Int, is_baking: Bool) {
  <g class="inked set-{slot.name}">
    match slot {
      :lunchtime => <Kitchenette is_baking={is_baking}/>
      :teatime => <Farmhouse is_baking={is_baking}/>
      :evening => <Penthouse is_baking={is_baking}/>
      :prime_time => <Theater is_baking={is_baking}/>
    }
    <circle cx="440" cy="66" r="25" fill="#fff"/>
    <path d="M440 66l11 6" stroke-width="4"/>
    <path d="M440 66V47" stroke="#bf3222" transform="rotate({second / 10} 440 66)"/>
  </g>
}

view Kitchenette(is_baking: Bool) {
  <g stroke="none" stroke-width="1">
    <pattern id="tiles" width="40" height="40" patternUnits="userSpaceOnUse">
      <rect width="40" height="40" fill="#fdf0d0" stroke="#ead3a0"/>
      <circle cx="20" cy="20" r="10" fill="#f6cf7a"/>
      <circle cx="20" cy="20" r="4" fill="#eb9a55"/>
    </pattern>
    <rect width="640" height="160" fill="#f4d999"/>
    <rect y="160" width="640" height="140" fill="url(#tiles)"/>
  </g>
  <path d="M0 160H640" stroke="#c08a4e" stroke-width="5"/>
  <KitchenWindow/>
  <Jars/>
  <Oven color="#8ea64c" is_baking={is_baking}/>
}

view KitchenWindow() {
  <rect x="40" y="56" width="140" height="130" fill="#bfe3ea"/>
  <circle cx="132" cy="98" r="13" fill="#fbdc3c" stroke="none"/>
  <path d="M40 160Q80 126 116 154T180 146V186H40Z" fill="#9cc04a"/>
  <path d="M110 56V186M40 122H180" stroke="#fff" stroke-width="5" stroke-linecap="butt"/>
  <path
    d="M30 50H84Q80 110 48 136L54 192H30ZM190 50H136Q140 110 172 136L166 192H190Z"
    fill="#d9601f"
  />
  <path d="M22 50H198" stroke-width="5"/>
}

view Jars() {
  <rect x="502" y="62" width="28" height="38" rx="6" fill="#bf3222"/>
  <rect x="540" y="52" width="30" height="48" rx="6" fill="#fff6e4"/>
  <rect x="580" y="70" width="26" height="30" rx="6" fill="#7c9a3d"/>
  <path d="M506 60h20M544 50h22M584 68h18" stroke-width="6"/>
  <rect x="490" y="100" width="128" height="8" rx="3" fill="#c08a4e"/>
}

view Farmhouse(is_baking: Bool) {
  <rect width="640" height="300" fill="#e4efd9" stroke="none"/>
  <path
    d="M0 150H640"
    stroke="#d2e4c2"
    stroke-width="300"
    stroke-dasharray="16 16"
    stroke-linecap="butt"
  />
  <rect x="-4" y="206" width="648" height="94" fill="#fffaf0"/>
  <path
    d="M0 253H640"
    stroke="#e2d0ae"
    stroke-width="91"
    stroke-dasharray="2 22"
    stroke-linecap="butt"
  />
  for flag in 0..16 {
    <path
      d="M{flag * 40 + 4} 12h32l-16 24Z"
      fill={if flag % 2 == 0 { "#e07a8c" } else { "#fbd04a" }}
    />
  }
  <path d="M0 12H640"/>
  <Dresser/>
  <path d="M488 62H622" stroke-width="5"/>
  for pan in 0..3 {
    <path d="M{512 + pan * 42} 62v22" stroke-width="5"/>
    <circle cx={512 + pan * 42} cy={98 + pan * 3} r={14 + pan * 3} fill="#d98548"/>
  }
  <Oven color="#5b93c4" is_baking={is_baking}/>
}

view Dresser() {
  <rect x="30" y="64" width="166" height="236" fill="#b97b40"/>
  <rect x="20" y="52" width="186" height="14" rx="4" fill="#d9a866"/>
  for shelf in 0..3 {
    <g transform="translate(0 {shelf * 54})">
      for plate in 0..3 {
        <circle cx={63 + plate * 50} cy="95" r="20" fill="#fff"/>
        <circle cx={63 + plate * 50} cy="95" r="11" stroke="#3f74b5" stroke-width="5"/>
      }
      <rect x="30" y="113" width="166" height="7" fill="#d9a866"/>
    </g>
  }
  <path d="M24 228H202V300H24ZM113 228V300" fill="#d9a866"/>
  <path d="M68 256h0M158 256h0" stroke-width="10"/>
}

view Penthouse(is_baking: Bool) {
  <rect width="640" height="300" fill="#6b3f66" stroke="none"/>
  <Skyline/>
  for x in [70, 150, 230] {
    <path
      d="M{x - 20} 56L{x - 46} 150H{x + 46}L{x + 20} 56Z"
      fill="#fff3b0"
      stroke="none"
      opacity="0.22"
    />
    <path d="M{x} 0V32"/>
    <path d="M{x - 22} 56a22 24 0 0 1 44 0Z" fill="#e6b54a"/>
  }
  <circle cx="440" cy="66" r="31" fill="#e6b54a"/>
  <g transform="translate(0 -120)"><Oven color="#c9d1d6"/></g>
  <Oven color="#c9d1d6" is_baking={is_baking}/>
}

// A wall of windows, with the city's lights beyond it.
view Skyline() {
  <rect x="20" y="22" width="380" height="244" fill="#33478c"/>
  <path d="M112 92a20 20 0 1 0 16 30a24 24 0 0 1-16-30Z" fill="#fff3b0" stroke="none"/>
  for at, height in [96, 132, 78, 112, 150, 88, 124, 70, 140, 104] key at {
    <rect
      x={20 + at * 38}
      y={266 - height}
      width="38"
      height={height}
      fill="#1c2450"
      stroke="none"
    />
    <path
      d="M{32 + at * 38} {276 - height}V262M{46 + at * 38} {291 - height}V262"
      stroke="#fbd04a"
      stroke-width="6"
      stroke-dasharray="6 {9 + at % 3 * 8}"
      stroke-linecap="butt"
    />
  }
  <path d="M20 22H400V266H20ZM146 22V266M274 22V266" stroke="#e6b54a" stroke-width="6"/>
}

view Theater(is_baking: Bool) {
  <rect width="640" height="300" fill="#a3172b" stroke="none"/>
  <path
    d="M0 150H640"
    stroke="#7d0f22"
    stroke-width="300"
    stroke-dasharray="12 22"
    stroke-linecap="butt"
  />
  <circle cx="320" cy="232" r="186" fill="#e6b54a"/>
  <circle cx="320" cy="232" r="162" fill="#2b1b52"/>
  for ray in 0..15 {
    <g transform="rotate({ray * 15 - 105} 320 232)">
      <path d="M320 232L310 72H330Z" fill="#5a3f9c" stroke="none"/>
      <circle cx="320" cy="58" r="7" fill="#fffbe0"/>
    </g>
  }
  for swag in 0..8 {
    <path d="M{swag * 80} -4v12q40 40 80 0v-12Z" fill="#c9243b" stroke="#e6b54a" stroke-width="5"/>
  }
  <g transform="translate(84 0)"><Chandelier/></g>
  <g transform="translate(556 0)"><Chandelier/></g>
  <circle cx="440" cy="66" r="31" fill="#e6b54a"/>
  <g transform="translate(-468 0)"><Oven color="#e6b54a"/></g>
  <Oven color="#e6b54a" is_baking={is_baking}/>
}

// It hangs from the origin.
view Chandelier() {
  <path
    d="M0 0V100M-48 78q0 26 48 22q48 4 48-22M-24 72q0 24 24 24t24-24"
    stroke="#f6d778"
    stroke-width="5"
  />
  for arm in [-2, -1, 1, 2] {
    <g transform="translate({arm * 24} {66 + arm.abs() * 6})">
      <rect x="-4" y="-16" width="8" height="16" fill="#fffaf0" stroke-width="1.5"/>
      <ellipse cy="-24" rx="4" ry="7" fill="#fff3b0" stroke="none"/>
      <path d="M0 {36 - arm.abs() * 8}l5 8l-5 9l-5-9Z" fill="#d9f3ff" stroke-width="1.5"/>
    </g>
  }
}

view Oven(color: Literal, is_baking: Bool = false) {
  <rect x="494" y="136" width="120" height="170" rx="8" fill={color}/>
  <path d="M518 153H592" stroke="#fff6e4" stroke-width="11" stroke-dasharray="0 24"/>
  <path d="M514 174H594" stroke-width="5"/>
  <rect
    x="508"
    y="186"
    width="92"
    height="64"
    rx="8"
    fill={if is_baking { "#ffab3d" } else { "#4b3a30" }}
  />
  if is_baking {
    <path d="M528 226Q554 198 580 226L574 240H534Z" fill="#8a4a1d"/>
  }
}

table Finish | top: Literal | edge: Literal | front: Literal | grooves: Literal {
  formica    | "#f28a3c"    | "#d9601f"     | "#8a5228"      | "#74421f"
  pine       | "#ecc98d"    | "#c08a4e"     | "#8fb8a0"      | "#6f9c84"
  marble     | "#f1eeea"    | "#c9c3bd"     | "#22305e"      | "#e6b54a"
  gilt       | "#fffaf0"    | "#e6b54a"     | "#7d0f22"      | "#c9243b"
}

table finish_for(slot: Slot) -> Finish {
  :lunchtime  => :formica
  :teatime    => :pine
  :evening    => :marble
  :prime_time => :gilt
}

pub view Counter(slot: Slot) {
  live finish = finish_for(slot)

  <g class="inked">
    <rect x="-4" y="320" width="648" height="84" fill={@finish.front}/>
    <path
      d="M0 364H640"
      stroke={@finish.grooves}
      stroke-width="80"
      stroke-dasharray="3 37"
      stroke-linecap="butt"
    />
    <rect x="-4" y="286" width="648" height="36" fill={@finish.top}/>
    <rect x="-4" y="320" width="648" height="9" fill={@finish.edge}/>
    if slot == :prime_time {
      <path d="M21 344H640" stroke="#fff3b0" stroke-width="13" stroke-dasharray="0 40"/>
    }
  </g>
}

// Rays that turn slowly about the origin.
pub view Sunburst(color: Literal) {
  <g class="sunburst">
    for ray in 0..12 {
      <path d="M0 0L560-74V74Z" fill={color} transform="rotate({ray * 30})"/>
    }
  </g>
}
