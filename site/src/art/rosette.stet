// The prize for reaching a commission's target.
pub view Rosette() {
  <svg class="rosette" viewBox="-24 -24 48 62" role="img" aria-label="Rosette">
    <g class="inked">
      <path d="M-13 8L-19 34L-9 30L-3 36L0 14L3 36L9 30L19 34L13 8Z" fill="#1f7a78"/>
      for pleat in 0..10 {
        <circle cy="-15" r="6.5" fill="#d23a22" transform="rotate({pleat * 36})"/>
      }
      <circle r="15" fill="#d23a22" stroke="none"/>
      <circle r="10" fill="#fbd04a"/>
    </g>
  </svg>
}
