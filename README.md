# Shadow of the Junk Pile

A puzzle in a web page. A tangle of pipes, cans and boards casts the dancer on the poster from
just one spot, and you have to work out which.

1. **Drag the heap** to turn it, or use W, A, S and D, with Shift for small steps. The view never
   reaches the winning spot, though it may show a rough dancer.
2. **Chalk up to three pieces** with a click or a tap, if you like, to follow them as it turns.
3. **Place the unlit lamp** on the chart, or use the arrow keys. Its height matters too.
4. **Switch it on,** or press L. You see your shadow, and then the lamp glides to the sculptor's
   spot as the dancer gathers. After that you can move the lit lamp wherever you like, and look
   through it. Escape skips the reveal, though it may close a tooltip first.

A show has five heaps, each worth 100 points. In the first two, a pair of red cans lines up with the
winning spot. Adding `?show=7` to the address picks a show by number, so friends can play the same
heaps. In a window that's too short for the whole page, it scrolls to the stage whenever a button
starts something there.

A key that gives no Latin letter, as on a Cyrillic layout, counts as the English one in its place.
A mouse that moves with no button down lets go of the lamp or the heap. If the browser restarts its
graphics, every picture is painted again as it was.

It's written in Stet, whose pages are experimental. It has only been tried in Chromium.

    stet run --watch                  # serves it at http://127.0.0.1:8080
    stet prove --thorough             # proves the claims
    stet test --thorough --scripts    # runs the tests, which need Node 22.15 and Chromium
    stet build slow/every_heap.stet && tmp/every_heap    # checks every heap, in a few minutes

## Chalk, the verdict and looking again

**Chalk** marks a hunch before the try. It's free, and casts no shadow.

- A click or tap chalks the piece that's painted on top there, or else the nearest within 12 pixels,
  and another rubs it out. The drum takes no chalk, so a click on it counts as one on the bare wall.
- A press that strays more than 6 pixels is a drag, and never chalks. A tap never turns the heap.
- Three pieces can be chalked, each with the lowest free number. A fourth is refused, with a notice.
  "Rub out", or R, clears them all.
- E and Q step right and left through the hanging pieces, going round at the ends, and C chalks the
  one that they've reached. Those are the whole sculpture, and anything else that has a thread.
- A chalked piece shows its outline and number in every view of the stage, even behind others. The
  numbers keep clear of each other and of the words on the stage. One whose piece is out of sight
  stays at the edge, with a line that leads to it.
- Switching on fixes the chalk.

**The verdict** says where the lamp stood, measured from the sculptor's spot. With two or three
pieces chalked, it names each pair that lines up, or says that none does. A pair lines up if, from
the sculptor's spot, both shadows cover some one cell of the poster's grid.

**"Through the lamp",** or V, is there once the reveal is over, which always ends in the studio. It
shows the heap from where the lit lamp stands, in front of a pale dancer who's whole and clear of
the verdict. She keeps the poster's shape from every spot, so the pieces stretch as their shadows
do. Whatever moves the lamp in the studio moves it the same way here.

**The buttons on the stage never cover the dancer** while the lamp is at the sculptor's spot. Where
they would, the studio's picture sits lower, and shrinks if it has to. It leaves that room as the
camera pulls back, so nothing moves when they appear. A notice may cover her until it goes.

**At the curtain call,** each picture opens its heap as it was after the reveal, and "Curtain call"
leads back. That changes nothing that's remembered.

## Links to a view

**"Copy this view"** is beside the view switch. It copies the page's address, with the heap, the view
and the spot where the lamp stands at the press. A notice says so, or gives the link if the browser
won't copy. It takes the place of any earlier notice about copying, as does that of "Copy a
challenge".

    ?show=412&heap=1&along=-200&height=40&view=lamp

**A link can give away the answer.** The reveal leaves the lamp on the sculptor's spot, so a link
that's copied then spells that spot out. Move the lamp first if it's for someone who has yet to try
the heap.

- The link opens that heap at once, as a picture does at the curtain call, but in that view and lit
  from that spot. The verdict, pins and chalk are those of this browser's own try. In a show that's
  under way, "Next heap" goes on with the next unmarked one.
- **A link to a heap that this browser hasn't tried opens the show as its plain link does,** and a
  notice says to try the heap first. The ticket has a link show its heap at once, but that would
  give away the answer before the try, which the rules below forbid. So a friend sees your view
  once they've had their own try, and so do you if the show has been forgotten.
- Moving the lamp or changing the view leaves the address alone, so a reload opens the link afresh.
  It becomes the show's plain link when you leave the heap, or at once if the heap is untried.
  Neither adds a step to the Back button.
- The parts may come in any order. If `heap`, `along`, `height` or `view` is missing, or isn't
  written as it could have been copied, all four are ignored. That includes `along=007`. With no
  valid show, it's as the plain address.

## What the browser remembers

It keeps your best total, whether the sound is on, and the first tries of the **500 shows** that you
tried most recently. An older show is forgotten, and can be played afresh.

- A remembered show's plain link, in any tab, goes on with its next unmarked heap. A finished one
  opens at its curtain call, and says that it has been played before. There's no replay.
- A try's chalk is remembered with it, and the try that stands keeps its own. A try from before
  there was chalk has none, and a reload loses an untried heap's. A tab that still runs the version
  without chalk drops a show's chalk if it saves a try in that show. The tries themselves stand.
- From its first try, a show's number is in the address, which adds no step to the Back button.
- The plain address and "Start a new show" pick a show that isn't remembered.
- If two tabs have the same heap open, the first to switch on stands. The other says so when you
  switch on there, or ask it for a heap that has been tried. It then goes on with the next unmarked
  one, or the curtain call.
- If storage is full, a notice says so, and play goes on in that tab. Within five seconds of there
  being room, the tab saves its tries, their chalk, the best total and the sound, and the notice
  goes. One that you've closed comes back only for a new try.
- If another tab has meanwhile saved a try at the same heap, that one stands. If its spot or its
  chalk is different, a notice names the act, and stays until you close it or start a new show. Any
  more that are replaced join that notice. The points, the verdict, the chalk and the curtain call's
  picture change as it appears, and that heap's reveal ends at once. The best total is only saved
  for the tries that stand.

**What can still be lost:**
- Unsaved tries, or an unsaved best total, if you reload, close or leave the page before the tab has
  saved. Those heaps can then be tried again. A tab that the browser has put to sleep saves nothing
  until it wakes, and one that has long been hidden may take a minute or two.
- Unsaved tries, if there's still no room when you press "Start a new show". Their notice stays, and
  their total still counts toward your best.
- One of two tries at the same heap that two tabs save within a few milliseconds, since a browser
  has no lock on its storage. Both may be marked, and only one is remembered.
- The last minute of tries, if the browser is killed.

## How a shadow is scored

The poster is a grid of 50 by 54 cells. A shadow gains one for each cell of the dancer that it
covers, and loses one for each that it spills outside. That's the number of cells that match, less
those that would match with no shadow at all. Its points are that figure as a percentage of the
sculptor's own, rounded down and kept between 0 and 100.

The grid slides along the wall with the beam, so a shadow's shape counts and its place doesn't.
Shadow that falls beyond the grid is free. In 1,500 heaps, that was worth at most 5 points.

## The rules, and how they're checked

A heap is *tried* once its lamp has been switched on. Its *mark* is the record of that try: the
spot, the points and the chalked pairs that line up. The *scorecard* holds a show's tried heaps.

"Proved" means that the code for a rule is right for every input, whenever it returns. No rule rests
on a check at run time. All the proofs share three gaps:
- **How the page uses that code is only tested:** that it hands over the heap in play, tries a heap
  only when you switch on, and shows the answer that it gets.
- **The geometry is only tested:** the shape of a piece's outline, the cells that it darkens, and
  where it falls on screen. The tests compare those with a separate ray tracer.
- The proofs about painting, storage and sound rely on Stet's experimental model of a page.

**The dancer appears from just one direction.** The spec gives no number for that, and a near miss
is meant to earn some points, so the owner has accepted the limits below. None of this is proved.
- Checked for all 499,995 heaps, by slow/every_heap.stet: the sculptor's shadow covers at least 85%
  of the dancer, and spills at most a fifth as many cells as it covers. A lamp at the nearest
  viewpoint earns under 70 points, and one in the middle under 20.
- Tested on a sample: a lamp earns under 80 points if it's 40 cm or more from the sculptor's spot,
  under 60 from 80 cm, and under 35 from 120 cm. It earns under 70 at any viewpoint, and under 20 on
  the wrong side. Twenty-five heaps, with every pose among them, are tried every 10 cm over the
  lamp's whole range, and generated ones at eight spots each.

**The inspection view never reaches the winning direction.** It may show a rough dancer. In 8.5% of
shows, a lamp at the nearest viewpoint earns 35 or more, and the most found is 61, in show 54786.
- Proved: however the heap is turned, the viewpoint is at least 40 cm along the rail from the
  sculptor's spot. On a stage of any size, the studio's pieces are painted from that viewpoint. As
  the camera pulls back, its direction keeps the same gap, give or take rounding.
- Only tested: the picture itself, for fifteen heaps, on a desktop and on a phone both ways up.

**Until a heap is tried, it's never seen from beyond the inspection view's limits.**
- The compiler checks that only the studio and the view through the lamp use the code that paints a
  solid piece. The rule above covers the studio.
- Proved: the view through the lamp is only ever given a heap that has a mark. A link gives its heap
  if that's on the scorecard, and otherwise gives none.
- Only tested: an untried heap is shown close up and unlit, with its chalk drawn from the same
  viewpoint. That includes one that's asked for during a glide, or by a link to an untried heap.

**Nothing tells whether chalked pieces line up until the heap is tried.**
- The compiler checks that a pair is only judged as a mark is made.
- Proved: a mark lists just the chalked pairs whose shadows, from the sculptor's spot, darken a cell
  in common.
- Only tested: the page says nothing of pairs before the try, and the verdict names the right ones.

**Through the lamp, the pieces hide the same cells that are scored for that spot.**
- Proved: every piece is painted from just where the lamp stands. That lamp's shadow is traced too,
  from the same outlines as the score.
- Only tested: the pieces are trimmed to that shadow, and the dancer lies behind them, in the right
  place and clear of the verdict. The tests compare every scored cell for generated heaps and spots,
  and pixels at three sizes of window.

**Chalking and looking again never change a heap, a try, its points or the best total.**
- Proved: chalking changes only the chalk, and nothing at all once the heap is tried. The chalk is
  always on different pieces of its own heap, and never on the drum.
- Proved: a piece takes the lowest free number, or gives up the one that it has, and the others keep
  theirs. It's refused just when three others are chalked.
- The compiler checks that opening a picture doesn't use the browser's storage.
- Only tested: looking again changes neither the points on the page nor anything that's stored.
- Only tested: which piece a click or a key means, what counts as a drag, and how chalk is drawn.

**Copying or opening a link never changes a try, its chalk, its points or the best total. A verdict
is always for the try, wherever a link stands the lamp.**
- Proved: a link gives the heap, the mark and the chalk that are on the scorecard, with the lamp at
  the link's spot. A mark's points are always for the spot that was tried.
- The compiler checks that copying doesn't use the browser's storage.
- Only tested: opening a link changes neither the points on the page nor anything that's stored. Its
  view is the first frame, with the try's verdict and no sound.
- Only tested: writing and reading a link, what happens to the address, and that only the latest
  notice about copying shows.

**Scores count matching cells, so equally good figures earn equal credit.**
- Proved: if the shadows from two spots match as many of the poster's cells, they earn the same,
  and one that matches more never earns less.
- Proved: the counts of covered, missed and spilled cells are right for the poster's grid and the
  shadow's. A shadow earns 100 just when it does as well as the sculptor's, so every heap can be
  won.
- Only tested: the poster's grid has the shape of the dancer that's shown.

**Every shadow is projected from the pieces on display.** A heap is one list of solids, from which
the stage, the wall and the score are all worked out. The threads that they hang by cast no shadow.
Each piece is painted whole, in the order of their middles, so about 4% of the sculpture, and at
worst 10% in 5,000 heaps, shows a piece that's behind another. Shadows and scores aren't affected.
- Proved: both views paint every piece of the heap. While the lamp glows, the wall's shadow has each
  piece's outline, cast from where the lamp stands, and no other. The score counts those same
  outlines.
- Proved: each picture at the curtain call has its whole heap's shadow too. Its lamp starts at the
  spot that was tried, ends at the sculptor's, and stays between them.
- Only tested: the timing of that glide, and that nearer pieces are painted over farther ones,
  around the red cans. The ray tracer checks the wall's shadow for eleven heaps, and the curtain
  call's pictures under both of its buttons.

**The lamp is placed unlit, and there's one try for each heap.**
- Proved: switching on marks a heap for the spot where the lamp stands, and doing so again changes
  nothing. Turning the heap or moving the lamp changes neither the mark nor the pieces.
- Proved: a scorecard takes only tried heaps of its own show, each once and in order. Each adds its
  own points to the total, and leaves the earlier ones as they were.
- Only tested: until the lamp is switched on, the camera stays close, the wall stays dark and no
  score shows. The page puts each first try on the scorecard, and offers no second. The four claims
  about this in game.stet are tested, and not proved.
- Only tested: a shared link leads to the same heaps, and a worse show doesn't lower the best total,
  even from another tab.

**A remembered heap's first try is its only try, and one tab never wipes out another's.** "What the
browser remembers", above, gives the exceptions.
- Proved: what's saved for a show includes every try that was just read for it, with its chalk.
- Proved: a scorecard that takes in remembered tries has a mark at each of their spots, in order,
  with any chalk that fits the heap. It keeps its own marks for the later heaps.
- Proved: a new show is one for which nothing was found saved.
- Only tested: a new try is saved at all, other shows are left alone unless there are over 500, and
  a tab looks for others' tries before its own. Reading and writing the storage is only tested too.
  Three tabs play, reload, close and change shows in random orders, and there are reloads in each
  part of the reveal.
- Only tested: what met a full storage is saved once there's room, wherever the player is by then.
  That includes Chromium's real storage, and a tab that has stalled while another saved.

**A tab never changes a try's points without saying so.**
- Proved: when a scorecard takes in remembered tries, it lists just the acts whose mark or chalk
  that changes. The page's code for taking them in puts every act whose points change on the
  notice's list.
- Only tested: the notice shows that list, once, the verdict agrees with the total, and nothing else
  changes a try. Two tabs play in random orders while the storage fills and empties.

**Nothing sounds while the sound is off.**
- Proved: a tab asks its speaker for no note while it has the sound off. The compiler checks that
  only that speaker, in speaker.stet, uses the browser's audio.
- Only tested, with a fake speaker: the click and the tune start when the sound is on, and turning
  it off in any tab hushes the notes still to come.
- Neither proved nor tested: that the real speaker plays only what it's asked to, and stops when
  it's hushed.

**No button hides the dancer.** None of this is proved.
- Checked for all 499,995 heaps: the sculptor's shadow doesn't overtop the poster's frame.
- Tested on a sample of heaps: that frame is clear of the buttons in both views, and the picture
  keeps still as they appear. That's at 1280 by 800, 390 by 760, 375 by 667, 844 by 390, 740 by 360
  and 667 by 375, by touch and by mouse. The studio's framing is tested at generated sizes too.

**Repainting never spends a try, or shows more of an untried heap.** It's the same painting that the
rules above cover. Only tested: after Chromium's graphics are restarted, each screen has the same
pixels and words, and nothing that's stored has changed.

**The matinee's hint is true.** Only tested, in random shows: from the middle of the rail, the red
cans come level within a centimeter of the winning height, or else that's beyond the view's reach.

## The code

It's all in site/src, with the tests beside the code. Four scripts in site/test drive Chromium:
layouts.mjs tries other keyboard layouts, links.mjs a link's first frames and a refusal to copy,
graphics.mjs a restart of the graphics, and storage.mjs a storage that's really full.

| Part | Files |
|-|-|
| Rules, with their claims | rail, acts, cells, chalk, scoring, puzzle, round, scorecard, link |
| Making a heap | poses, dancer, sculptor, mound, pieces, chance |
| Projection | light, outline, camera, framing, picking |
| State | game, bookmark, keys, pointer, preferences, retry, motion, sound, speaker |
| Views | app, masthead, stage, caption, poster, chart, panel, finale, help, copying |
| Canvas painting | paint/ |

The page uses Stet's look, icons, dialog, toasts, tooltips, shortcuts and extra/gestures. That has
its own limits for a tap, so pointer.stet applies the 6 pixels. The page leaves out extra/zoomable,
since a drag turns a solid heap and doesn't pan a picture, and extra/data_table, since the five
acts' points are a strip and a row of pictures, with nothing to sort or filter.
