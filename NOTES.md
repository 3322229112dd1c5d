# Notes

## Rules that must always hold
1. The winding numbers of the calm points total exactly two, in every frame. So no point appears or cancels
   alone, and a brief point stays if a partner stays, whatever `--min-life` is.
2. A marked point really is calm, and its label says what its own frame's wind does around it.
3. A calm point keeps its number for as long as it lives, in the report and on its label. The number never
   passes to another.
4. Streaks stay on the surface and follow the wind, over the poles as anywhere else.
5. Streaks are evenly spaced: none crowds a neighbor, and no patch is left bald.
6. The animation loops without a jump.
7. Every streak, label and event comes from the scene's gusts alone, and a ring has no say in them. Each
   listed event really happens, once.
8. A scene isn't refused just because its wind is faint, in one place or at one time. Whether it's refused
   doesn't depend on `--frames`.
9. The number of frames doesn't change the story, unless one shows something that README.md says may be
   missed.
10. Moving a whole scene east moves its story east, apart from numbering, ties and README.md's limits.
11. Whenever the dial gives a count, three things equal it: the count that's read from the wind along the
    ring, the sum of the winding numbers inside, and the report's count at that time. While a left-out pair
    is astride the ring, the dial gives no count, and the report counts only the points that are shown.

## Other rules

### Calm points
- A spiral is a whirl while it goes round at least as fast as it goes in or out, to a millionth. So an
  inflow of exactly 45 or -45 is a whirl.
- A pair is there only while its two are far enough apart not to count as being in one place.
- Three points that count as one are named after the +1 that's farther from their saddle. Of a source and a
  sink that are about as far, that's the source.
- A lone point that winds twice is shown as a source and a sink in one place.

### Calms and instants
- Gusts count as canceling where less than a trillionth of what they bring to that place is left.
  A strength that's under about 1e-300 of the scene's greatest is lost in rounding.
- A calm circle that's less than about a tenth of a degree across is a place, and not a line.
- An instant of calm takes in the moments around it when the gusts all but cancel. What differs across it
  is reported at the first of those, which is a little early if the wind fades very slowly. For an instant
  at the start of the loop, it's reported at 100.00%.
- If the wind returns with a calm point somewhere else, it leaps there and keeps its number, since
  it can't cancel alone. That's no event, and it leaves no trail unless it's under 3 degrees.
- A gust's change that's over within 1e-12 of the loop counts as an instant, even if the gusts never cancel.

### The report
- The report looks at least 200 times in a loop, and at least 10 times between two times that a gust
  is given, down to steps of 0.001%. It also looks between any two times at which a pair may meet, except
  within 0.001% of an instant of calm.
- The report and the frames have both of a pair by the time that they're a degree apart, however fast
  they move. Both its lines give the place where the two meet. Across an instant of calm, or while the
  gusts cancel over a patch, they can be farther apart, and each line has its own place.
- The +1 of a pair is listed first, and gets the lower number when they appear.
- Of what happens at one time, pairs that cancel are listed first, then changes of kind, and then pairs
  that appear. There the nearest +1 and saddle count as partners.
- A pair's +1 often changes kind just after it appears or before it cancels. The report lists that too,
  from when the two are a tenth of a degree apart, or up to a degree if they part within 1e-8 of the loop.
- A point that crosses the globe in a flash may be a third of a degree past where its change of kind is listed.
- A point that cancels at 100.00% isn't there at the end of the loop, and one that appears at 0.00% isn't
  there at the start, so `--min-life` can leave them out.

### Scenes
- A title is the whole rest of its line, so a `#` in it doesn't start a comment.
- A breeze faces about if its new direction is opposite to the old one, to a millionth of a degree. Then it
  turns as from N through E to S, on the way back to its start too. If it also moves, the old direction is
  the one that it carries along its route without turning.
- A gust or a ring can't move straight to the opposite side of the globe, since no route is the
  shortest. The scene has to give a place on the way.

### Pictures
- A streak ends half a spacing from a neighbor or from its own earlier turn, at a bend that's too
  tight to follow, or about eight spacings from where it was seeded.
- Labels stay inside the picture, between the title and the tally. In a crowd they may overlap each other.
- Labels and the chart's rows are laid out as if the points that are left out weren't there.

### The ring
- A ring has no settings but its center and radius. A point that's exactly on it is inside.
- A pair that appears or cancels inside is no crossing. If it does so astride the ring, the one inside enters
  or leaves. It's astride if its two are on different sides when they're first or last told apart.
- Of the ring's lines that show the same time, each gives the count after the lines above it and itself.
- A visit that goes no more than about a twentieth of a degree past the ring isn't listed, so that a point
  which travels along the ring doesn't flicker in and out.
- A point that leaps the ring across an instant of calm enters or leaves, with the kind that it has afterwards.
- The dial is on the right of a wider picture. It has north at the top at each time that the ring is given,
  and turns smoothly in between, by the same rule as a breeze.
- There's no arrow at a place on the ring where the wind is calm, since it has no direction there.
- While the wind is calm within about a tenth of a degree of the ring, the caption says so and gives no count.
  That includes a pair that's too close together to have labels, a point that's left out, and a patch where
  the gusts cancel.
- The dial's arrows show the whole wind. While the points that are left out inside the ring don't total 0, the
  caption is "a brief pair is astride the ring".
- With only saddles inside, the caption is like "count −1 = −1 saddle".
