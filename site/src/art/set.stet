// The kitchen set, which is 640 wide and 400 tall.

// The studio clock shows `second`, and the oven glows while something is baking on air.
pub view Backdrop(second: Int, is_baking: Bool) {
  <defs>
    <pattern id="tiles" width="40" height="40" patternUnits="userSpaceOnUse">
      <rect width="40" height="40" fill="#fdf0d0" stroke="#ead3a0"/>
      <circle cx="20" cy="20" r="10" fill="#f6cf7a"/>
      <circle cx="20" cy="20" r="4" fill="#eb9a55"/>
    </pattern>
  </defs>
  <rect width="640" height="160" fill="#f4d999"/>
  <rect y="160" width="640" height="140" fill="url(#tiles)"/>
  <g class="inked">
    <path d="M0 160H640" stroke="#c08a4e" stroke-width="5"/>
    <KitchenWindow/>
    <Jars/>
    <Oven is_baking={is_baking}/>
    <circle cx="440" cy="66" r="25" fill="#fff"/>
    <path d="M440 66l11 6" stroke-width="4"/>
    <path d="M440 66V47" stroke="#bf3222" transform="rotate({second / 10} 440 66)"/>
  </g>
}

view KitchenWindow() {
  <rect x="40" y="56" width="140" height="130" fill="#bfe3ea"/>
  <circle cx="132" cy="98" r="13" fill="#fbdc3c" stroke="none"/>
  <path d="M40 160Q80 126 116 154T180 146V186H40Z" fill="#9cc04a"/>
  <path d="M110 56V186M40 122H180" stroke="#fff" stroke-width="5" stroke-linecap="butt"/>
  <path
    d="M30 50H84Q80 110 48 136L54 192H30ZM190 50H136Q140 110 172 136L166 192H190Z"
    fill="#d9601f"
  />
  <path d="M22 50H198" stroke-width="5"/>
}

view Jars() {
  <rect x="502" y="62" width="28" height="38" rx="6" fill="#bf3222"/>
  <rect x="540" y="52" width="30" height="48" rx="6" fill="#fff6e4"/>
  <rect x="580" y="70" width="26" height="30" rx="6" fill="#7c9a3d"/>
  <path d="M506 60h20M544 50h22M584 68h18" stroke-width="6"/>
  <rect x="490" y="100" width="128" height="8" rx="3" fill="#c08a4e"/>
}

view Oven(is_baking: Bool) {
  <rect x="494" y="136" width="120" height="170" rx="8" fill="#8ea64c"/>
  <path d="M518 153H592" stroke="#fff6e4" stroke-width="11" stroke-dasharray="0 24"/>
  <path d="M514 174H594" stroke-width="5"/>
  <rect
    x="508"
    y="186"
    width="92"
    height="64"
    rx="8"
    fill={if is_baking { "#ffab3d" } else { "#4b3a30" }}
  />
  if is_baking {
    <path d="M528 226Q554 198 580 226L574 240H534Z" fill="#8a4a1d"/>
  }
}

pub view Counter() {
  <g class="inked">
    <rect x="-4" y="320" width="648" height="84" fill="#8a5228"/>
    <path
      d="M0 364H640"
      stroke="#74421f"
      stroke-width="80"
      stroke-dasharray="3 37"
      stroke-linecap="butt"
    />
    <rect x="-4" y="286" width="648" height="36" fill="#f28a3c"/>
    <rect x="-4" y="320" width="648" height="9" fill="#d9601f"/>
  </g>
}

// Rays that turn slowly about the origin.
pub view Sunburst(color: Literal) {
  <g class="sunburst">
    for ray in 0..12 {
      <path d="M0 0L560-74V74Z" fill={color} transform="rotate({ray * 30})"/>
    }
  </g>
}
