# Reviews

## 2027-01-09, of 93d3745

**No bug found.** A spot is (along, height), with left negative.

### What I tried

All of it was on the built page in Chromium, apart from the search of all the heaps.

- **Links:** those in the ticket, and parts that are repeated, huge, badly escaped or followed by
  other text. Also Back, leaving during a glide, and a link's tab while another finishes the show.
- **Storage:** full, blocked, with 500 shows and then 501, a frozen tab, and two tabs that switch on
  0 to 100 ms apart.
- **Screens:** sixteen sizes from 320 by 568 to 1920 by 950, with the clipboard refused. On a phone,
  "Start a new show" appears where "Curtain call" was, but a double tap doesn't reach it.
- **Random play:** 3,400 steps in two tabs, with links, reloads and resizing. No try, chalk or
  verdict changed, every total added up, and each copied link had the spot that the panel read.
- **Proved rules, on the page:** the view stops 40 cm short, a fourth chalk is refused, and no note
  starts with the sound off or from a link.
- **"Just one direction":** up to twelve spots for each of the 499,995 heaps. The most was 75 points
  from 40 cm away, 53 from 80 cm and 61 from a viewpoint, all within README.md's limits. None of
  those spots was 120 cm away.

### For the owner to decide

1. **Should a link show its heap to someone who hasn't tried it?** The ticket asks for a link to
   "bookmark or pass on" that opens at once, but the standing rule hides an untried heap, and the
   page follows the rule. In a fresh browser, `?show=412&heap=5&along=-170&height=130&view=lamp`
   opens the unlit rehearsal with a notice. The friend has to play all five heaps and then find the
   link again, since it's gone from the address. Your own bookmark fails in the same way on another
   device, or once you've tried 500 other shows, however lately you opened it.
2. **May a link spell out the answer?** The reveal leaves the lamp on the sculptor's spot, so a copy
   made then reads `along=114&height=100` for show 412's rehearsal. A friend is told to try that
   heap first, and earns 100 by reading the link. The ticket asks for this form.
3. **Should a try that couldn't be saved be saved as soon as there's room?** Only a later try saves
   it, and the encore has none. Play four heaps of show 412, fill the storage, try the encore, free
   the storage and press "Curtain call". After a reload, the encore can be tried again with its
   answer known. A notice does say that the try wasn't saved. "Copy this view" also reports success
   for an unsaved try, though its link opens with "You haven't tried the rehearsal's heap yet".

Also seen, and unlikely to hurt: two tabs that switched on 5 ms apart were both marked, as README.md
warns, and at 20 ms only the first was. At 740 by 360, a size that the ticket doesn't ask for, "Copy
this view" drops below the switch and hides most of the dancer's fan in show 90509's rehearsal.

## 2027-01-09, of ef695f0

**One small bug.** This review looked where the one above didn't, whose questions are still open.

### The bug: the poster goes blank if the browser restarts its graphics

- **Input:** open `?show=412`, and have Chromium restart its GPU process. I forced that with the
  DevTools command `Browser.crashGpuProcess`, and didn't see it happen by itself. A driver reset can
  do the same, and so can a phone that's short of memory.
- **The right answer:** the heap and the dancer come back once the browser has restored the
  canvases. SPEC.md has the player aim for "the dancer on the poster".
- **What it did:** ten seconds later the stage and the poster were still empty, with no notice.
  Turning the heap brings the stage back, but the poster has only its title until the window is
  resized or the lamp is switched on, which spends the one try. In another tab, all five pictures
  at the curtain call were gone. Nothing that's saved is harmed.

### What I tried

All of it was on the built page in Chromium, apart from the search.

- **The real speaker,** which has no test: its audio closes in mid-tune on Skip, and when the sound
  is turned off in this tab or another. I watched the browser's audio objects, and didn't listen.
- **Upgrades:** two tries made in each of 87e9ff2, d84bbc2 and d01b7b5, and then opened by a link in
  this version. The points were kept, and so was the last one's chalk.
- **Addresses:** copying over plain HTTP and pasting the link, `/index.html`, and Back to a page that
  was left in mid-reveal while another tab played on.
- **Input:** playing by keys as the focused button goes away, Caps Lock, Ctrl and Alt, the help
  during a reveal, a finger that leaves the stage, a pinch, and taps on the chart's corners.
- **Devices:** forced colors, a CPU that's six times slower, and 210 pictures opened in a row, over
  which memory hardly grew.
- **The limits that the last search left out:** all 499,995 heaps at up to 24 spots about 120 cm away
  and one on the wrong side, then the 400 most forgiving every 5 cm, and twelve heaps at every spot.
  The most was 77 points from 40 cm, 54 from 80 cm, 31 from 120 cm and 14 on the wrong side. All are
  within README.md's limits.

### For the owner to decide

1. **Should a tab say so when another's try replaces its unsaved one?** With storage full, try show
   412's rehearsal at (114, 100) for 100, and press "Next heap". Free the storage, and in a second
   tab try the rehearsal at (-100, 100) for 0. In the first, try the matinee at (150, 140) for 81.
   Its total goes from 100 to 81. README.md lets the saved try stand, but the only notice was the
   earlier one, that the try couldn't be saved.
2. **May the buttons clip the dancer on a phone?** At 390 by 760, the reveal of show 72's rehearsal
   ends with the top of her parasol behind "Copy this view", and show 126's with the top of her head
   there. Worked out from the page's camera, the button or the switch hides a little of her in about
   half of 1,000 heaps. The ticket only asks that the button fits at that size.

Also seen, and unlikely to hurt: where the browser won't copy, each press of "Copy a challenge" adds
a notice that stays until it's closed. At 844 by 390, three of them covered most of the panel of a
picture that was opened next. If the pointer rests on "Sculptor's" during a reveal, as it may after
"Switch on the lamp", it takes a second Escape to skip.
