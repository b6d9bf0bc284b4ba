/* A band stays light in dark mode, so that darker always means more households. */
.band {
  position: relative;
  height: var(--band-height, 1.625rem);
  overflow: hidden;
  border-radius: 4px;
}
.band::after {
  content: "";
  position: absolute;
  inset: 0;
  background-image: linear-gradient(to right, #0000000f 1px, transparent 1px);
  background-size: inherit;
  pointer-events: none;
}
.band, .swatch { background-color: #f5f4f9; print-color-adjust: exact }
.quiet { background-color: #dddaf2 }
@media screen and (prefers-color-scheme: dark) {
  .band { background-color: #b4b2c2 }
  .quiet { background-color: #9c96c8 }
}
.band .quiet { position: absolute; inset-block: 0; border-inline: 2px solid #6a60c4 }

/* The padding closes the hairline that rounding can leave between two stretches. */
.stretch { position: absolute; inset-block: 14%; box-sizing: content-box; padding-right: 1px }

.axis { position: relative; height: 1.25rem; color: var(--muted-foreground); font-size: .75rem }
.axis span { position: absolute; padding-inline-start: .25rem; border-inline-start: 1px solid var(--input); white-space: nowrap }
@media screen and (width < 52rem) { .axis span:nth-child(even) { display: none } }

.legend, .legend span { display: flex; align-items: center; gap: .3rem }
.legend { flex-wrap: wrap; gap: .25rem 1.25rem; font-size: .8125rem }
.legend .scale { flex-wrap: wrap; gap: .25rem .6rem }
.swatch { width: .875rem; height: .875rem; border-radius: 3px }
