# Reviews

## 2027-01-08, of a9127fb

### What was tried
- 675 random scenes with a ring, most with round numbers, poles and ties, each at 1 and 200 frames. Their
  kinds and ring counts were compared with a separate model, at 25 times and between events. None differed
  or panicked, and `--frames` changed only what README.md allows.
- `--min-life 100` on 348 of those, against a separate reading of the full report, and the frames of one
  scene with a brief pair astride the ring. Both do as README.md says.
- About 160 scenes for the edges: symmetric winds, whirls that merge or pass through each other, an inflow
  of 45, a point right on the ring, and nearly calm lines. All three bugs came from these.
- Odd titles, numbers and options, a scene that's cut short or piped in, a full output, and a folder that's
  a link or holds links and older frames. Nothing was lost.

### Bugs, worst first

**1. Beside a nearly calm line, a source and a sink are labeled as whirls.**

    whirl at 90N 0E
    whirl at 90S 0E
    breeze at 0N 0E radius 5

The right answer is "2 whirls + 1 source + 1 sink - 2 saddles", as the program gives for `radius 8`. On the
equator the whirls cancel, and the breeze blows straight along it, both ways from 0N 90W to 0N 90E. No air
can cross the equator, so none goes round either point (rule 2 in NOTES.md). The program says "4 whirls - 2
saddles", with `#3 whirl +1 at 0.0N 90.0W` and `#6 whirl +1 at 0.0N 90.0E`. The picture has whirl marks on
straight streaks.

It also invents events (rule 7). Replace the breeze with these lines:

    breeze at 0N 0E strength 0
      50% strength 1

The two points are a source and a sink throughout, so nothing should be listed. The program starts them as
whirls, and lists them as changing kind at 0.93% and changing back at 99.07%.

**2. One change of kind is listed as three.**

    whirl at 30N 0E
    whirl at 30N 90E
    whirl at 30N 180E
    whirl at 30N 90W
    breeze at 90N 0E strength 0
      50% strength 1

The point at 63.5N 16.6W becomes a source once, at 41.8397%, and a whirl again once, at 58.1603%. That's by
the separate model, in steps of 0.000001% of the loop. Its mirror image, #4, gets just one line. No other
calm point is within 5 degrees, so README.md's limit on three points in one place doesn't apply. At 1, 180
and 1,000 frames the program prints these lines, against rule 7, and three like them for #13 at 58.16%:

      41.84%  #11 whirl +1 becomes a source at 63.5N 16.6W
      41.84%  #11 source +1 becomes a whirl at 63.5N 16.6W
      41.84%  #4 whirl +1 becomes a sink at 63.5N 16.6E
      41.84%  #11 whirl +1 becomes a source at 63.5N 16.6W

It's rare. None of the random scenes showed it.

**3. A near miss takes a minute, where README.md says "several seconds".**

    whirl at 90N 0E
    whirl at 90S 0E
    breeze at 0N 0E radius 5
      50% at 0N 90E

The report alone took 55 s on an idle machine, with no sign of progress, and lists no event. That of
scenes/storms.wind takes under 4 s. The second scene of bug 1 takes about as long as this one.

### For the owner to decide
README.md or NOTES.md allows each of these, or is silent, but each could hurt a user.

1. **`--min-life` often keeps the points that its ticket wants gone** (NOTES.md's first question). With
   `--min-life 5`, saddle #4 below lives from 59.08% to 59.64% and stays, and the report doesn't say why. In
   155 of the 348 scenes, a point that lives for under 2% stayed even at `--min-life 100`.

       whirl at 8S 74W strength -1.9
       whirl at 2N 75W
         20% radius 46 strength 0.8
         25% at 47S 48W

2. **With a left-out pair astride the ring, only the dial warns** (NOTES.md's second question). The report
   can say "count 0" and "Nothing enters or leaves." while the dial's arrows turn once.
3. **A scene can be refused although only part of a line is all but calm.** Give bug 1's breeze `radius 3`,
   or give it `radius 10 strength 0` and then `50% strength 1`. Both get "the gusts cancel along a line …
   add a breeze". The first has a full-strength breeze on that line, and the second cancels exactly only for
   an instant. NOTES.md's trillionth may allow it, but README.md speaks of "a whole line".
4. **A pair can cancel 3 degrees apart, and that can add a crossing.** Give bug 1's breeze `radius 8` and
   `50% at 20N 90E`, and add `ring at 0N 130E radius 10`. At 0.29% a pair cancels at 118.6E and 121.7E, and
   so astride the ring. README.md allows that over a calm patch.
5. **Two separate instants of calm can be refused as a lasting one,** as README.md says. A lone whirl with
   `40.13% strength 0`, `40.33% strength 1` and `40.53% strength 0` is.
6. **README.md doesn't say that many moving gusts are slow.** The report of 20 whirls of radius 15, each
   moving to a random place and back, under a ring, took 129 s.
