.cabinet {
  padding: clamp(0.4rem, 1.4vw, 1.1rem);
  border-radius: 28px;
  background: repeating-linear-gradient(1deg, #96592b 0 7px, #8a5026 7px 11px, #9c6131 11px 20px);
  box-shadow: inset 0 2px #ffffff40, 0 10px 24px #0006;
}

.tube { position: relative; overflow: hidden; border: 6px solid #1a110d; border-radius: 6% / 9%; container-type: inline-size }
.tube::after { content: ""; position: absolute; inset: 0; box-shadow: inset 0 0 6cqw #0006; pointer-events: none }
svg { display: block; width: 100%; height: auto }
text { font-family: var(--font-heading); font-weight: 700; stroke: var(--ink); stroke-width: 8; stroke-linejoin: round; paint-order: stroke; text-anchor: middle }

.camera { transform-origin: 320px 250px; transition: scale 0.3s ease-out }
.close-up { scale: 1.45 }
.shaken { animation: shake 0.25s ease-in-out infinite alternate }
.brought-out { scale: 1.25; animation: bring-out 0.5s cubic-bezier(0.3, 1.8, 0.5, 1) }

p { position: absolute; inset: auto 4% 3%; font-size: max(0.75rem, 2.7cqw); line-height: 1.4; text-align: center }
span { padding: 0.15em 0.5em; background: #000d; color: #ffe95c; font-weight: 700; box-decoration-break: clone }

@keyframes shake { to { translate: 5px -4px; rotate: -3deg } }
@keyframes bring-out { from { scale: 0.1 } }
