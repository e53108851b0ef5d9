import ../captions { Mood }

// The key to the colors of the running order and the audience graph.
pub view Legend() {
  <p class="legend">
    for it in Mood.all {
      <span><i style.background-color={it.color}></i>{it.label}</span>
    }
  </p>
}
