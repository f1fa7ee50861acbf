# Reviews

## 2027-01-09, of 93d3745

**No bug found.** A spot is (along, height), with left negative.

### What I tried

All of it was on the built page in Chromium, apart from the search of all the heaps.

- **Links:** those in the ticket, and parts that are repeated, huge, badly escaped or followed by
  other text. Also Back, leaving during a glide, and a link's tab while another finishes the show.
- **Storage:** full, blocked, with 500 shows and then 501, a frozen tab, and two tabs that switch on
  0 to 100 ms apart.
- **Screens:** sixteen sizes from 320 by 568 to 1920 by 950, with the clipboard refused. On a phone,
  "Start a new show" appears where "Curtain call" was, but a double tap doesn't reach it.
- **Random play:** 3,400 steps in two tabs, with links, reloads and resizing. No try, chalk or
  verdict changed, every total added up, and each copied link had the spot that the panel read.
- **Proved rules, on the page:** the view stops 40 cm short, a fourth chalk is refused, and no note
  starts with the sound off or from a link.
- **"Just one direction":** up to twelve spots for each of the 499,995 heaps. The most was 75 points
  from 40 cm away, 53 from 80 cm and 61 from a viewpoint, all within README.md's limits. None of
  those spots was 120 cm away.

### For the owner to decide

1. **Should a link show its heap to someone who hasn't tried it?** The ticket asks for a link to
   "bookmark or pass on" that opens at once, but the standing rule hides an untried heap, and the
   page follows the rule. In a fresh browser, `?show=412&heap=5&along=-170&height=130&view=lamp`
   opens the unlit rehearsal with a notice. The friend has to play all five heaps and then find the
   link again, since it's gone from the address. Your own bookmark fails in the same way on another
   device, or once you've tried 500 other shows, however lately you opened it.
2. **May a link spell out the answer?** The reveal leaves the lamp on the sculptor's spot, so a copy
   made then reads `along=114&height=100` for show 412's rehearsal. A friend is told to try that
   heap first, and earns 100 by reading the link. The ticket asks for this form.
3. **Should a try that couldn't be saved be saved as soon as there's room?** Only a later try saves
   it, and the encore has none. Play four heaps of show 412, fill the storage, try the encore, free
   the storage and press "Curtain call". After a reload, the encore can be tried again with its
   answer known. A notice does say that the try wasn't saved. "Copy this view" also reports success
   for an unsaved try, though its link opens with "You haven't tried the rehearsal's heap yet".

Also seen, and unlikely to hurt: two tabs that switched on 5 ms apart were both marked, as README.md
warns, and at 20 ms only the first was. At 740 by 360, a size that the ticket doesn't ask for, "Copy
this view" drops below the switch and hides most of the dancer's fan in show 90509's rehearsal.
