.pale { filter: saturate(0.45) brightness(1.22) }
.pale :global(:is(.steam, .flicker)) { display: none }
