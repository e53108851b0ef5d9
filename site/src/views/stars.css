.stars { color: #c9780a; letter-spacing: 1px; white-space: nowrap }
.stars i { color: #33211a24; font-style: normal }

@media (forced-colors: active) {
  .stars i { visibility: hidden }
}
