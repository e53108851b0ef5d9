// How good a step is to watch, or a dish to look at.
pub view Stars(count: Int) {
  <span class="stars" role="img" aria-label="{count} of 5 stars">
    {"★".repeat(count)}<i>{"★".repeat(5 - count)}</i>
  </span>
}
