# Reviews

## 2027-01-08, of a9127fb

### What was tried
- 675 random scenes with a ring, most with round numbers, poles and ties, each at 1 and 200 frames. Their
  kinds and ring counts were compared with a separate model, at 25 times and between events. None differed
  or panicked, and `--frames` changed only what README.md allows.
- `--min-life 100` on 348 of those, against a separate reading of the full report, and the frames of one
  scene with a brief pair astride the ring. Both do as README.md says.
- About 160 scenes for the edges: symmetric winds, whirls that merge or pass through each other, an inflow
  of 45, a point right on the ring, and nearly calm lines. All three bugs came from these.
- Odd titles, numbers and options, a scene that's cut short or piped in, a full output, and a folder that's
  a link or holds links and older frames. Nothing was lost.

### Bugs, worst first

**1. Beside a nearly calm line, a source and a sink are labeled as whirls.**

    whirl at 90N 0E
    whirl at 90S 0E
    breeze at 0N 0E radius 5

The right answer is "2 whirls + 1 source + 1 sink - 2 saddles", as the program gives for `radius 8`. On the
equator the whirls cancel, and the breeze blows straight along it, both ways from 0N 90W to 0N 90E. No air
can cross the equator, so none goes round either point (rule 2 in NOTES.md). The program says "4 whirls - 2
saddles", with `#3 whirl +1 at 0.0N 90.0W` and `#6 whirl +1 at 0.0N 90.0E`. The picture has whirl marks on
straight streaks.

It also invents events (rule 7). Replace the breeze with these lines:

    breeze at 0N 0E strength 0
      50% strength 1

The two points are a source and a sink throughout, so nothing should be listed. The program starts them as
whirls, and lists them as changing kind at 0.93% and changing back at 99.07%.

**2. One change of kind is listed as three.**

    whirl at 30N 0E
    whirl at 30N 90E
    whirl at 30N 180E
    whirl at 30N 90W
    breeze at 90N 0E strength 0
      50% strength 1

The point at 63.5N 16.6W becomes a source once, at 41.8397%, and a whirl again once, at 58.1603%. That's by
the separate model, in steps of 0.000001% of the loop. Its mirror image, #4, gets just one line. No other
calm point is within 5 degrees, so README.md's limit on three points in one place doesn't apply. At 1, 180
and 1,000 frames the program prints these lines, against rule 7, and three like them for #13 at 58.16%:

      41.84%  #11 whirl +1 becomes a source at 63.5N 16.6W
      41.84%  #11 source +1 becomes a whirl at 63.5N 16.6W
      41.84%  #4 whirl +1 becomes a sink at 63.5N 16.6E
      41.84%  #11 whirl +1 becomes a source at 63.5N 16.6W

It's rare. None of the random scenes showed it.

**3. A near miss takes a minute, where README.md says "several seconds".**

    whirl at 90N 0E
    whirl at 90S 0E
    breeze at 0N 0E radius 5
      50% at 0N 90E

The report alone took 55 s on an idle machine, with no sign of progress, and lists no event. That of
scenes/storms.wind takes under 4 s. The second scene of bug 1 takes about as long as this one.

### For the owner to decide
README.md or NOTES.md allows each of these, or is silent, but each could hurt a user.

1. **`--min-life` often keeps the points that its ticket wants gone** (NOTES.md's first question). With
   `--min-life 5`, saddle #4 below lives from 59.08% to 59.64% and stays, and the report doesn't say why. In
   155 of the 348 scenes, a point that lives for under 2% stayed even at `--min-life 100`.

       whirl at 8S 74W strength -1.9
       whirl at 2N 75W
         20% radius 46 strength 0.8
         25% at 47S 48W

2. **With a left-out pair astride the ring, only the dial warns** (NOTES.md's second question). The report
   can say "count 0" and "Nothing enters or leaves." while the dial's arrows turn once.
3. **A scene can be refused although only part of a line is all but calm.** Give bug 1's breeze `radius 3`,
   or give it `radius 10 strength 0` and then `50% strength 1`. Both get "the gusts cancel along a line …
   add a breeze". The first has a full-strength breeze on that line, and the second cancels exactly only for
   an instant. NOTES.md's trillionth may allow it, but README.md speaks of "a whole line".
4. **A pair can cancel 3 degrees apart, and that can add a crossing.** Give bug 1's breeze `radius 8` and
   `50% at 20N 90E`, and add `ring at 0N 130E radius 10`. At 0.29% a pair cancels at 118.6E and 121.7E, and
   so astride the ring. README.md allows that over a calm patch.
5. **Two separate instants of calm can be refused as a lasting one,** as README.md says. A lone whirl with
   `40.13% strength 0`, `40.33% strength 1` and `40.53% strength 0` is.
6. **README.md doesn't say that many moving gusts are slow.** The report of 20 whirls of radius 15, each
   moving to a random place and back, under a ring, took 129 s.

## 2027-01-08, second review, of 10f45e2

The code is as it was for the review above, so this one looked elsewhere.

### What was tried
- 400 random scenes with sudden changes, instants of calm, tiny gusts, or very unequal strengths. They
  were drawn at spacings of 6 to 30, from over the poles too, and turning either way. None panicked. In 921
  of their frames, the marks and streaks away from the horizon agreed with a separate model, with no bald
  patch. Their reports led to bug 4.
- The same scenes turned 37 degrees east, with their gusts in reverse order. Two reports differed: one by gap
  7, and one by a short change of kind that README.md says may be missed.
- 241 of those with and without their ring, and 144 at 997 to 4,000 frames. No other line changed.
- About 60 scenes that a lecturer might build: wind belts, circles of breezes, and circles of up to 12
  whirls that turn opposite ways.
- `loop.svg` played in Chromium, at the defaults, at the finest spacing and at 2,000 frames. Just one frame
  showed at a time, over the end of the loop too. The last two took the memory that README.md says.
- 9,999 frames, long titles, two runs into one folder, and a run that's killed while it saves.

### One new bug

**4. Calm points that move very fast are listed as canceling and appearing again, under new numbers.**

    breeze at 0N 0E radius 2
    whirl at 90N 0E radius 120
      1% strength -1

As the whirl reverses, #1 and saddle #4 rush together along 180E and cancel once, at 24.1N. A separate model
shows them closing steadily, and the program itself gives 24.1N when the whirl turns back at 50.50%. But at
1, 180 and 1,000 frames it prints:

       0.50%  #1 whirl +1 cancels at 34.1N 180.0E
       0.50%  #4 saddle -1 cancels at 13.4N 180.0E
       0.50%  #5 whirl +1 appears at 31.2N 180.0E
       0.50%  #6 saddle -1 appears at 16.6N 180.0E
       0.50%  #5 whirl +1 cancels at 31.2N 180.0E
       0.50%  #6 saddle -1 cancels at 16.6N 180.0E

There's no such pair as #5 and #6 (rules 3 and 7 in NOTES.md). And the real pair cancels 21 degrees apart,
though both lines should give where they meet, "however fast they move". The breeze blows throughout, so it's
no instant of calm. Even if it counted as one, only what differs across it should be listed.

The reversal needn't be quick. With `50% strength -1`, a pair appears 14 degrees apart. Give the breeze
`strength 0.01` as well, and 12 pairs appear, where `strength 0.1` gives 6. The source that lasts until 25.26%
is then renumbered from #2 to #5. Each case had a small or weak gust beside a large one that reverses. The
first came from a random scene with no symmetry.

### More inputs for the bugs above

**Like bug 1, with two breezes of the default size.**

    breeze at 45N 0E
      50% toward N
    breeze at 45N 180E
      50% toward N

They cancel along a line for an instant, at 0%. At every other time the north pole is a sink and the south
pole a source, since air runs straight along 90E and 90W from one to the other. So nothing should be listed.
The program starts with "2 whirls", and lists changes of kind at 0.25% and 99.75%. The first frame has whirl
marks on straight streaks, so the labels flash once in each loop.

**Like bug 3, with wind belts and one storm.** Put a breeze at each of 0E, 90E, 180E and 90W, on each of 0N
(`toward W`), 45N and 45S. That report takes 0.1 s. Add these lines and it takes 94 s on an idle machine, or
about three minutes with six breezes to a belt:

    whirl at 15N 40W radius 10 strength 0
      50% at 35N 70W strength 2

### For the owner to decide
7. **A breeze that's told to face the opposite way turns left or right by chance.** The scene below lists no
   event. Move the breeze to `30N 40E`, which only turns the whole scene about the whirl's axis, and it lists
   eight. A move to the opposite place is refused because no route is the shortest, but this passes unremarked.

       whirl at 90N 0E radius 120
       breeze at 30N 30E toward NE strength 2
         50% toward SW

8. **The most frames that are allowed make a `loop.svg` that can't be played.** scenes/ring.wind at
   `--frames 9999` took 220 s and 10 GB, and exited with 0. Its 1.5 GB file crashed Chromium's tab, on a
   machine with 24 GB. At 2,000 frames, that of scenes/storms.wind took 22 s to open.
9. **A run that's killed while it saves leaves two films mixed.** Over an older film, 57 frames were new, and
   the rest and `loop.svg` were old. Running it again mends that.
10. **Six whirls can't spread from one point** (like gap 3). Start them at `90N 0E` with strengths of 1 and -1
    in turn, and move them by 50% to 45N, 60 degrees apart. They cancel exactly only at 0%, but the scene is
    refused with "there's no wind at 0.13%". Four whirls are accepted.
11. **A long title in capitals is cut off at both ends.** One of 82 characters ran 8 pixels over each edge.
