# Reviews

## 2027-01-09, at 8099d9b

Two small bugs. I found no way to break the spec's four rules, or the rules for offcuts.

### What I tried

- On the built page, in Chromium: the ticket's cases 1 to 5, and 240 drawn creatures with offcuts,
  at drawn settings, half of them with choices. A checker of my own followed their words, and added
  up their lengths, offcuts and balloons to take. All were right.
- Odd names in links, damaged links, Undo and Redo, two tabs, removing a kept creature twice, a
  repertoire that's cut short, one of 500 creatures (it opens in 5 s), a phone's screen, and PDFs.
- The page's planner, built by itself: 100,000 plans against the exact solver, and the step pictures
  of 180,000 creatures, in which no label covered another.
- Not tried: another browser, a real printer or a real balloon.

### Bugs

1. **Printing while Twist along is open gives blank pages.**
   - Input: open the Dragon, press Twist along, and print by the browser's own command. I printed
     to a PDF.
   - Right answer: the portrait and the steps, as with Twist along closed, or else one page with the
     open step. README.md says that a printout by the browser's command has the plan's pictures, and
     nobody wants blank sheets.
   - What it did: four pages. The first has the open step, with its Back, Next and Close buttons,
     and the other three are blank.
2. **Copy link overwrites a link that can't be read.**
   - Input: open the Dragon's link with a full stop after it, so that the Dog opens with a warning.
     Change nothing, and press Copy link.
   - Right answer: the address is as it was. README.md says "A link that can't be read stays as it
     is until you change something."
   - What it did: the address became the Dog's, in place of the damaged one, so there's nothing left
     to mend.

### For the owner to decide

Each of these is a gap that README.md or the ticket names. Settings are the usual ones unless given.

1. **With Use offcuts, "Doubling saves N balloons" is seldom true of the balloons to take.** It
   counts numbered balloons, as the ticket asks. The Dragon says that doubling saves 2, and takes 5
   new balloons either way. Of 10,000 surprises, 4,731 say that doubling saves. It saves a new
   balloon for just 106 of them, and for 323 it costs more. This one says that it saves 2, but takes
   5 new balloons with doubling and 4 without. Should the sentence count new ones?

       ?animal=jaws-12-orange.floppy_ears-30-orange.no_horns-0-red.sturdy_neck-22-orange.slim_body-13-orange.stilts-19-orange.dragon_wings-26-red.pompom_tail-13-red

2. **The search can miss by more than README.md says,** which is one balloon, or two with every set
   at Always. With "Add a balloon" and drawn settings, the worst that I saw was two with no choices
   (15 of 10,000 one-color creatures), three with mixed choices (8 of 10,000), and four with every
   set at Always (1 of 10,000). Surprises hardly ever miss. Is that acceptable? If so, README.md
   should say it. A user would notice it in these ways:
   - A longer balloon can take more. This takes 7 balloons of 150 or 160 cm, and 5 of 135 cm:

         ?animal=button_nose-16-red.perky_ears-21-red.antlers-8-red.beaded_neck-4-red.humped_body-32-red.classic_legs-33-red.butterfly_wings-35-red.no_tail-0-red

   - The page can credit a twin that isn't needed. This says "Doubling the body saves 2 balloons",
     from 7 to 5, but at 149 cm it takes 5 with no twin:

         ?animal=snout-17-red.bunny_ears-39-red.no_horns-0-red.ruff-36-red.slim_body-19-red.paws-28-red.dragon_wings-27-red.curly_tail-56-red

3. **Own balloon passes over offcuts that the ticket's rule would use.** The Dog with Own balloon
   for its ears takes a second pink balloon for 32 cm, and trims 37 cm from the first. This is the
   question that's open in README.md.
4. **A creature that's "Kept" can be lost.** I kept the Dragon and killed the browser 2 s later. It
   was gone at the next start, and one kept in an earlier visit was still there. There's also no
   export, and the page can't bring back a repertoire that has been set aside as unreadable.
