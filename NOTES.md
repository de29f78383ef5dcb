# Notes

## Open questions about the spec
- **Sepia is itself a warm color.** The reel uses a grayish sepia, so that the one saturated orange
  reads as "the only warm color".
- **What if several pleats settle apart?** The spec speaks of one. Only the pleat that has been
  steady longest is warm (the leftmost, in a tie). The closing card names the others.
- **Is "the same scale" one scale for all pleats?** Measurements have different units, so each pleat
  has its own, measured from the outline and not from zero. It's the same in every frame.
- **How steady is "steady"?** The spec gives no number. README.md has the rule, which would rather
  withhold the color than give it to a pleat that's still on its way.

## Rules that must always hold
1. A pleat stands as far above or below the outline as my number is from the example's. It's never
   cut off, and the same number has the same height in every frame.
2. A card never tells me something that my log doesn't show.
3. Only a difference that has become steady, and stayed so to the end of my log, gets the warm color
   and "This part was his." Nothing else in the reel is warm.
4. Every session that I logged gets one frame, in order of date, with a labeled pleat for each
   measurement.
5. If my log has a mistake, I'm told where, and I never get a reel that was drawn from a guess.
