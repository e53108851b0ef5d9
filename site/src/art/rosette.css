.rosette { display: block; flex: none; width: auto; height: var(--rosette-height, 4rem) }
