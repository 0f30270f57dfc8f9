/* When a scrolled page changes, the browser holds still the first thing that's in view. Once the tin
   is in reach, all that comes before it is passed over, so the calendar grows and shrinks upward.
   The picture's shapes are left out only for speed, since they're styled again in every frame. */
:global(:not(svg *):has(~ .in-reach, ~ * .in-reach)) { overflow-anchor: none }

/* A tall window may have the tin in reach, and no scrolling to hold it still by. So there the
   calendar's first year is as high as the others. */
@media (width >= 64rem) and ((aspect-ratio < 6 / 5) or (height >= 110rem)) {
  :global(ol:has(~ .tin)) { min-height: var(--later-year-height) }
}
