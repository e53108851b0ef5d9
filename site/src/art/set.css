.sunburst { animation: turn 30s linear infinite }

@keyframes turn { to { rotate: 360deg } }
