# Shadow of the Junk Pile

This is a puzzle in a web page. A tangle of pipes, cans and boards casts the dancer on the poster
from just one spot, and you have to work out which. A show has five acts, each with a heap that's
worth 100 points.

## How to play

1. **Drag the heap** to turn it, or use W, A, S and D, with Shift for small steps. In the first two
   acts, a pair of red cans lines up with the winning spot.
2. **Chalk up to three pieces** with a click or a tap, if you like, to follow them as it turns.
3. **Place the unlit lamp** on the chart, or use the arrow keys. Its height matters too.
4. **Switch it on,** or press L. That's your one *try* at this heap, and it fixes your chalk. In the
   *reveal*, you see your shadow and its *verdict*, and then the lamp glides to the sculptor's spot
   as the dancer gathers. Escape skips that, though it may close a tooltip first.
5. **Move the lit lamp** wherever you like. The stage shows the studio, or with V, the view through
   the lamp. The *curtain call* follows the fifth heap, with a picture of each of your shadows.

The poster is a grid of 50 by 54 cells. A shadow gains one for each cell of the dancer that it
covers, and loses one for each that it spills outside. That's how many more cells match than would
with no shadow at all. Its points are that figure as a percentage of the sculptor's own, rounded
down and kept between 0 and 100. The grid slides along the wall with the beam, so a shadow's shape
counts and its place doesn't. Shadow that falls beyond the grid is free.

## How to run it

It's written in Stet, whose pages are experimental, and has only been tried in Chromium. You need
Node 22.15, and the tests need Chromium too.

    stet run --watch

Open <http://127.0.0.1:8080/?show=412> in a browser that hasn't played that show. A show's number
gives everyone the same heaps. Press on the chart, and use the arrow keys until the panel reads "The
lamp is 110 cm right, 116 cm high." Press L, and you earn 77 points.

The first two of these commands check the program. The third checks every heap, in a few minutes.

    stet prove --thorough
    stet test --thorough --scripts
    stet build slow/every_heap.stet && tmp/every_heap

## The rules that always hold, and how they're checked

"Proved" means that the code for a rule is right for every input, whenever it returns. No rule rests
on a check at run time. The proofs about painting, storage and sound rely on Stet's experimental
model of a page, and two things are only tested throughout:
- The page hands the proved code the heap in play, tries a heap only when you switch on, and shows
  the answer that it gets.
- A piece's outline, the cells that it darkens and its place on screen agree with a separate ray
  tracer. The poster's grid has the shape of the dancer that's shown.

**Scores count matching cells, so equally good figures earn equal credit.** It's proved that the
cells are counted correctly, that shadows which match as many cells earn the same, and that one
which matches more never earns less. A shadow earns 100 just when it does as well as the sculptor's,
so every heap can be won.

**Every shadow is projected from the pieces on display.** Their threads cast none.
- It's proved that both views paint every piece, and that the wall's shadow has each piece's
  outline, cast from the lamp, and no other. The score counts those same outlines. Through the lamp,
  the pieces are painted from just where it stands. Each picture at the curtain call has its whole
  heap's shadow, from a lamp that stays between your spot and the sculptor's, starting at yours and
  ending at theirs.
- It's only tested that through the lamp the pieces hide just the cells that are scored, that nearer
  pieces cover farther ones, and that the curtain call's shadows gather in time. Pieces are painted
  whole, so about 4% of a sculpture, and at worst 10% in 5,000 heaps, shows one that's behind
  another. That affects no shadow or score.

**The dancer appears from just one direction.** This isn't proved. A near miss is meant to earn some
points, and the owner has accepted these limits.
- In all 499,995 heaps, the sculptor's shadow covers at least 85% of the dancer, and spills at most
  a fifth as many cells as it covers. A lamp at the nearest viewpoint earns under 70 points, so the
  view may show a rough dancer. One in the middle earns under 20.
- In a sample of heaps, a lamp earns under 80 points from 40 cm away or more, under 60 from 80 cm,
  and under 35 from 120 cm. It earns under 70 at any viewpoint, and under 20 on the wrong side.

**An untried heap gives nothing away.** It's seen only close up and unlit, and never from the
winning direction. Nothing shows a score, or tells whether its chalked pieces line up.
- It's proved that the viewpoint stays at least 40 cm along the rail from the sculptor's spot, and
  that the studio is painted from there. The camera keeps that gap as it pulls back, give or take
  rounding. The view through the lamp is only given a heap that has been tried, and a link opens no
  other.
- The compiler checks that only those two views paint a piece, and that pairs of chalked pieces are
  only judged as a heap is tried.
- It's only tested that the camera stays close, the wall stays dark and the words give nothing away.
  That includes a heap that's asked for during a glide, or by a link.

**A heap's first try is its only try, and nothing changes it.** Chalking, moving the lamp, looking
again, links and repainting all leave the heap, the try, its chalk, its points and the best total
alone. A verdict is always for the try. Only a try that couldn't be saved may give way, to another
tab's.
- It's proved that a try's points are for the spot where the lamp was switched on, and that its
  pairs are just the chalked ones that line up. Switching on again, turning the heap, moving the
  lamp and chalking leave a try as it is. A show's *scorecard* takes only its own tried heaps, each
  once and in order, and each adds its own points to the total. A link gives the try that's on the
  scorecard, with only the lamp moved.
- The compiler checks that neither opening a picture nor copying uses the browser's storage.
- It's only tested that the page records each first try and offers no second, and that looking
  again, opening a link and repainting change neither the points nor anything that's stored. The
  four claims in game.stet, revealing.stet and flow.stet are tested, and not proved.

**One tab never wipes out another's try, or changes a try's points without saying so.** The
exceptions are under "What can still be lost", below.
- It's proved that what's saved for a show includes every try that was just read for it, with its
  chalk, and that a new show is one for which nothing was found saved. A scorecard that merges in
  remembered tries has each of them, with any chalk that fits, and keeps its own later ones. It
  reports just the acts whose tries were changed, and every act whose points change is put on the
  notice's list.
- It's only tested that storage is read and written correctly, that a try is saved at once or when
  there's room, and that a tab looks for others' tries before its own. It's also only tested that
  the notice shows, and that a worse show never lowers the best total. In those tests, several tabs
  play in random orders, with reloads and a storage that fills and empties.

**Chalk is on three pieces at most, and never on the drum.** It's proved that they're different
pieces of their own heap, and that chalking changes nothing else. A piece takes the lowest free
number or gives up its own, the others keep theirs, and it's refused just when three others are
chalked. Which piece a click or a key means is only tested.

**Nothing sounds while the sound is off.** It's proved that a tab then asks its speaker for no note,
and the compiler checks that nothing else uses the browser's audio. It's only tested, with a fake
speaker, that the notes play when the sound is on, and that turning it off in any tab hushes those
still to come. The real speaker is neither proved nor tested.

**No button hides the dancer while the lamp is at the sculptor's spot.** The studio's picture sits
lower, and shrinks if it has to, so that nothing moves when the buttons appear. A notice may cover
her. This isn't proved. No heap's shadow overtops the poster's frame, and that frame is tested to be
clear of the buttons on a sample of heaps, at six sizes of window.

**The matinee's hint is true.** From the middle of the rail, the red cans come level within a
centimeter of the winning height, or else that's beyond the view's reach. This is only tested.

## The other rules

None of these is proved, except where that's said above.

### Controls and chalk

- A key that gives no Latin letter, as on a Cyrillic layout, counts as the English one in its place.
- A mouse that moves with no button down lets go of the lamp or the heap.
- A window that's too short for the page scrolls to the stage when a button starts something there.
- If the browser restarts its graphics, every picture is painted again as it was.
- A click or tap chalks the piece that's on top there, or else the nearest within 12 pixels, and
  another rubs it out. A click on the drum counts as one on the bare wall. A press that strays more
  than 6 pixels is a drag and never chalks, and a tap never turns the heap.
- E and Q step right and left through the sculpture and anything else that has a thread, going round
  at the ends, and C chalks the piece that they've reached. "Rub out", or R, clears all the chalk.
- Chalk is free, and casts no shadow. A fourth piece is refused with a notice.
- A chalked piece shows its outline and number in every view, even behind others. The numbers keep
  clear of each other and of the words on the stage. One whose piece is out of sight stays at the
  edge, with a line that leads to it.

### After a try

- The verdict says where the lamp stood, measured from the sculptor's spot. With two or three pieces
  chalked, it names each pair that lines up, or says that none does. A pair lines up if, from the
  sculptor's spot, both shadows cover some one cell of the grid.
- The reveal always ends in the studio, and only then can you look through the lamp. That shows the
  heap in front of a pale dancer who's whole and clear of the verdict. She keeps the poster's shape
  from every spot, so the pieces stretch as their shadows do. The lamp moves as in the studio.
- At the curtain call, each picture opens its heap as it was after the reveal, and "Curtain call"
  leads back.

### Links

"Copy this view" copies the page's address with the heap, the view and the lamp's spot, as in
`?show=412&heap=1&along=-200&height=40&view=lamp`. A notice says so, or gives the link if the
browser won't copy. Only the latest notice about copying shows, from this or "Copy a challenge".

**A link can give away the answer.** The reveal leaves the lamp on the sculptor's spot, so a link
that's copied then spells that spot out. Move the lamp first if it's for someone who has yet to try
the heap.

- A link opens its heap at once and without a sound, in that view and lit from that spot. The
  verdict, pins and chalk are those of this browser's own try. In a show that's under way, "Next
  heap" goes on with the next untried one.
- A link to a heap that this browser hasn't tried, or has forgotten, opens the show as its plain
  link does, and a notice says to try the heap first.
- Moving the lamp or changing the view leaves the address alone, so a reload opens the link afresh.
  It becomes the show's plain link when you leave the heap, or at once if the heap is untried.
- A show's number is in the address from its first try. No change of address adds a step to the
  Back button.
- The parts may come in any order. If `heap`, `along`, `height` or `view` is missing, or couldn't
  have been copied, as with `along=007`, all four are ignored. With no valid show, it's as the plain
  address.

### What the browser remembers

It keeps your best total, whether the sound is on, and the first tries of the 500 shows that you
tried most recently. An older show is forgotten, and can be played afresh.

- A remembered show's plain link, in any tab, goes on with its next untried heap. A finished one
  opens at its curtain call, and says that it has been played before. The plain address and "Start a
  new show" pick a show that isn't remembered.
- Each try keeps its own chalk. What earlier versions saved still opens, with no chalk if they had
  none.
- If two tabs have the same heap open, the first to switch on stands. The other says so when you
  switch on there, or ask it for a heap that has been tried, and goes on to what comes next.
- If storage is full, a notice says so, and play goes on in that tab. Within five seconds of there
  being room, the tab saves its tries, their chalk, the best total and the sound, and the notice
  goes. One that you've closed comes back only for a new try.
- If another tab has meanwhile saved a try at the same heap, that one stands. If its spot or its
  chalk is different, a notice names the act, and stays until you close it or start a new show. Any
  more that are replaced join that notice. The points, the verdict, the chalk and the curtain call's
  picture change as it appears, and that heap's reveal ends at once.
- The best total is only saved for the tries that stand.

### What can still be lost

- Unsaved tries, or an unsaved best total, are lost if you reload, close or leave the page first.
  Those heaps can then be tried again. A tab that the browser has put to sleep saves nothing until
  it wakes, and one that has long been hidden may take a minute or two.
- Unsaved tries are lost if there's still no room when you press "Start a new show". Their notice
  stays, and their total still counts toward your best.
- If two tabs save a try at the same heap within a few milliseconds, both may be scored and only one
  is remembered, since a browser has no lock on its storage.
- The last minute of tries may be lost if the browser is killed.
- A reload loses an untried heap's chalk. A tab that still runs the version without chalk drops a
  show's chalk if it saves a try in that show, though the tries stand.

## The code

It's all in site/src, with the tests beside it and what they share in helpers.tests. The scripts in
site/test drive Chromium where a page test can't. To follow a show, read opening.stet and then
flow.stet.

| Part | Files |
|-|-|
| Rules, with their claims | rail, acts, cells, chalk, scoring, puzzle, round, scorecard, link |
| Making a heap | poses, dancer, sculptor, mound, pieces, chance, angles |
| Projection | light, outline, camera, framing, picking |
| The course of play | opening, address, flow, scene, game, standings, chalking, revealing |
| Storage | saving, bookmark, preferences, retry, and old_show, which is only for old data |
| Input, motion and sound | keys, pointer, motion, sound, speaker |
| Views | app, masthead, stage, caption, poster, chart, panel, finale, help, copying |
| Canvas painting | paint/ |

The page uses Stet's look, icons, dialog, toasts, tooltips, shortcuts and extra/gestures. That has
its own limits for a tap, so pointer.stet applies the 6 pixels. The page leaves out extra/zoomable,
since a drag turns a solid heap and doesn't pan a picture, and extra/data_table, since the five
acts' points have nothing to sort or filter.
