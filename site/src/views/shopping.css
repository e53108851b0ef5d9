.shopping :global(:is(td, th)) { height: auto; padding: 0.25rem clamp(0.2rem, 1vw, 0.7rem); font-size: clamp(0.72rem, 3vw, 0.875rem) }
