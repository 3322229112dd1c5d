# Notes

## Open questions about the spec
- The spec doesn't say where a spiral stops being a whirl and becomes a source or a sink. Here it's
  a whirl if the wind goes round it faster than it goes in or out.
- Winds can cancel along a whole line, or everywhere, and then there are no separate calm points to
  count. Here a draught that's far too faint to see always blows, and breaks such a calm into
  points. The owner might prefer to have the line drawn, or the scene refused.

## Rules that must always hold
1. The winding numbers of the calm points total exactly two, in every frame.
2. A marked point really is calm, and its label says what the wind does around it.
3. A calm point keeps its identity as it drifts, and never appears or cancels alone.
4. Streaks stay on the surface and follow the wind, over the poles as anywhere else.
5. Streaks are evenly spaced: none crowds a neighbor, and no patch is left bald.
6. The animation loops without a jump.
