.help { width: min(36rem, 100vw - 1rem); max-width: none; background: var(--cream) }
.help p { margin-top: 0.7rem; color: var(--ink) }

/* The buttons stay in view, so that a long help opens at its top though one of them has the focus. */
.help { padding-bottom: 0 }
.help footer { position: sticky; bottom: 0; padding-block: 0.6rem 1rem; background: var(--cream) }
