# Shadow of the Junk Pile

A puzzle in a web page. A tangle of pipes, cans and boards casts the dancer on the poster from
just one spot, and you have to work out which.

1. **Drag the heap** to turn it, or use W, A, S and D. It never turns far enough to show the dancer.
2. **Place the unlit lamp** on the chart, or use the arrow keys. Its height matters too.
3. **Switch it on,** or press L. You see your shadow, and then the lamp glides to the sculptor's
   spot as the dancer gathers. After that you can move the lit lamp wherever you like.

A show has five heaps, each worth 100 points. In the first two, a pair of red cans lines up with the
winning spot. Adding `?show=7` to the address picks a show by number, so friends can play the same
heaps. The browser keeps your best total, replays included, and whether the sound is on. A reload
starts over.

It's written in Stet, whose pages are experimental. It has only been tried in Chromium.

    stet run --watch                  # serves it at http://127.0.0.1:8080
    stet prove --thorough             # proves the claims
    stet test --thorough --scripts    # runs the tests, which need Node 22.15 and Chromium

## How a shadow is scored

The poster is a grid of 50 by 54 cells. A shadow gains one for each cell of the dancer that it
covers, and loses one for each that it spills outside. That's the number of cells that match, less
those that would match with no shadow at all. Its points are that figure as a percentage of the
sculptor's own, rounded down and kept between 0 and 100.

The grid slides along the wall with the beam, so a shadow's shape counts and its place doesn't.
Shadow that falls beyond the grid isn't counted.

## The rules, and how they're checked

**The inspection view never reaches the winning direction.**
- Proved: however the heap is turned, the viewpoint is at least 40 cm along the rail from the
  sculptor's spot.
- Only tested: the camera draws from that viewpoint, and keeps to the same range as it pulls back.
  A lamp at the nearest viewpoint would earn under 70 points.

**Scores count matching cells, so equally good figures earn equal credit.**
- Proved: if the shadows from two spots match as many of the poster's cells, they earn the same,
  and one that matches more never earns less.
- Proved: the counts of covered, missed and spilled cells are right for the two grids. A shadow
  earns 100 just when it does as well as the sculptor's, so every heap can be won.
- Only tested: the page shows those numbers, and the poster's grid is the dancer that it shows.

**Every shadow is projected from the pieces on display.** A heap is one list of solids, from which
the stage, the wall and the score are all worked out. The threads that they hang by cast no shadow.
- Only tested, since it's floating-point geometry: the scored cells and the wall's pixels agree with
  a separate ray tracer, and the stage draws the heap's pieces. From the sculptor's spot, the shadow
  covers at least 85% of the dancer.

**The lamp is placed unlit, and there's one try for each heap.**
- Proved: a round is marked once, for the spot where the lamp then stood. Turning the heap or moving
  the lamp changes neither the mark nor the pieces. Each act adds to the total at most once.
- Only tested: the wall stays dark, and no score shows, until the lamp is switched on.

The proofs are about calls that return. Nothing checks how the music sounds.

## The code

It's all in site/src, with the tests beside the code.

| Part | Files |
|-|-|
| Rules, with their claims | rail, acts, cells, scoring, puzzle, round, scorecard |
| Making a heap | poses, dancer, sculptor, mound, pieces, chance |
| Projection | light, outline, camera, framing |
| State | game, keys, preferences, motion, sound |
| Views | app, masthead, stage, caption, poster, chart, panel, finale, help |
| Canvas painting | paint/ |

The page uses Stet's look, icons, dialog, toasts, tooltips, shortcuts and extra/gestures. It leaves
out extra/zoomable, since a drag turns a solid heap and doesn't pan a picture, and extra/data_table,
since the five acts' points are a strip and a row of pictures, with nothing to sort or filter.
