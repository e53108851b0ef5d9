.legend { display: flex; flex-wrap: wrap; gap: 0 0.8rem; font-size: 0.74rem }
.legend i { display: inline-block; width: 0.65rem; height: 0.65rem; margin-right: 0.3rem; border-radius: 2px }

@media (forced-colors: active) {
  .legend i { forced-color-adjust: none; outline: 1px solid CanvasText }
}
