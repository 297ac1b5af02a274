# Reviews

## 2027-01-09, at 8099d9b

Two small bugs. I found no way to break the spec's four rules, or the rules for offcuts.

### What I tried

- On the built page, in Chromium: the ticket's cases 1 to 5, and 240 drawn creatures with offcuts,
  at drawn settings, half of them with choices. A checker of my own followed their words, and added
  up their lengths, offcuts and balloons to take. All were right.
- Odd names in links, damaged links, Undo and Redo, two tabs, removing a kept creature twice, a
  repertoire that's cut short, one of 500 creatures (it opens in 5 s), a phone's screen, and PDFs.
- The page's planner, built by itself: 100,000 plans against the exact solver, and the step pictures
  of 180,000 creatures, in which no label covered another.
- Not tried: another browser, a real printer or a real balloon.

### Bugs

1. **Printing while Twist along is open gives blank pages.**
   - Input: open the Dragon, press Twist along, and print by the browser's own command. I printed
     to a PDF.
   - Right answer: the portrait and the steps, as with Twist along closed, or else one page with the
     open step. README.md says that a printout by the browser's command has the plan's pictures, and
     nobody wants blank sheets.
   - What it did: four pages. The first has the open step, with its Back, Next and Close buttons,
     and the other three are blank.
2. **Copy link overwrites a link that can't be read.**
   - Input: open the Dragon's link with a full stop after it, so that the Dog opens with a warning.
     Change nothing, and press Copy link.
   - Right answer: the address is as it was. README.md says "A link that can't be read stays as it
     is until you change something."
   - What it did: the address became the Dog's, in place of the damaged one, so there's nothing left
     to mend.

### For the owner to decide

Each of these is a gap that README.md or the ticket names. Settings are the usual ones unless given.

1. **With Use offcuts, "Doubling saves N balloons" is seldom true of the balloons to take.** It
   counts numbered balloons, as the ticket asks. The Dragon says that doubling saves 2, and takes 5
   new balloons either way. Of 10,000 surprises, 4,731 say that doubling saves. It saves a new
   balloon for just 106 of them, and for 323 it costs more. This one says that it saves 2, but takes
   5 new balloons with doubling and 4 without. Should the sentence count new ones?

       ?animal=jaws-12-orange.floppy_ears-30-orange.no_horns-0-red.sturdy_neck-22-orange.slim_body-13-orange.stilts-19-orange.dragon_wings-26-red.pompom_tail-13-red

2. **The search can miss by more than README.md says,** which is one balloon, or two with every set
   at Always. With "Add a balloon" and drawn settings, the worst that I saw was two with no choices
   (15 of 10,000 one-color creatures), three with mixed choices (8 of 10,000), and four with every
   set at Always (1 of 10,000). Surprises hardly ever miss. Is that acceptable? If so, README.md
   should say it. A user would notice it in these ways:
   - A longer balloon can take more. This takes 7 balloons of 150 or 160 cm, and 5 of 135 cm:

         ?animal=button_nose-16-red.perky_ears-21-red.antlers-8-red.beaded_neck-4-red.humped_body-32-red.classic_legs-33-red.butterfly_wings-35-red.no_tail-0-red

   - The page can credit a twin that isn't needed. This says "Doubling the body saves 2 balloons",
     from 7 to 5, but at 149 cm it takes 5 with no twin:

         ?animal=snout-17-red.bunny_ears-39-red.no_horns-0-red.ruff-36-red.slim_body-19-red.paws-28-red.dragon_wings-27-red.curly_tail-56-red

3. **Own balloon passes over offcuts that the ticket's rule would use.** The Dog with Own balloon
   for its ears takes a second pink balloon for 32 cm, and trims 37 cm from the first. This is the
   question that's open in README.md.
4. **A creature that's "Kept" can be lost.** I kept the Dragon and killed the browser 2 s later. It
   was gone at the next start, and one kept in an earlier visit was still there. There's also no
   export, and the page can't bring back a repertoire that has been set aside as unreadable.

## 2027-01-09, at fd8ca0a

Four small bugs, all in the page's controls and screen. None gives a wrong plan or harms a kept
creature. The code is as it was for the review above, so that one's findings are still open.

### What I tried

- On the built page, in Chromium: 1,000 random clicks on the controls. After every 25, the words,
  sliders, strips and pixels were the same as in a fresh tab at that address.
- The keys for Undo and Redo, drags that end outside the portrait, Back after a change in another
  tab, storage that's full or blocked, and names with emoji, Arabic or slashes, also as file names.
- Dark mode, high contrast, phones both ways up, and a restart of the browser's graphics process.
- The page's planner, built by itself, on 60,000 creatures, half of them with choices. The planner's
  twins always saved a numbered balloon, and every balloon joined on to the work so far.
- The pictures of 12,000 creatures. No label hid its step's bubble or the point that a letter marks,
  and no number in Routes fell off the canvas.
- Not tried: another browser, a real phone, a screen reader, a real printer or a real balloon.

### Bugs

1. **The keys for Undo and Redo garble a name, or give it to another creature.**
   - Input: name the Dog "Rex", and press Keep it. Open the Dragon, and then Rex from the
     repertoire. Click the name, and press Ctrl+Z and then Ctrl+Shift+Z.
   - Right answer: it's still Rex, and Kept. Undo and then Redo should leave things as they were.
   - What it did: the name became "RexRexRex", in the heading and the address too, and it was no
     longer Kept. The Undo button mends it.
   - Also: type "Rex" for the Dog, select it and delete it. Open the Dragon, click its name, and
     press Ctrl+Z. The Dragon is now called Rex, a name that it never had.
2. **Every picture stays blank after the browser's graphics restart.**
   - Input: open the Dragon, and restart Chromium's graphics process, as a fault in a graphics
     driver can. I forced it with DevTools' `Browser.crashGpuProcess`, and haven't seen it happen
     by itself. Wait 10 s, and press Print.
   - Right answer: the pictures come back, since the browser had restored all 39 canvases. README.md
     says that a printout has the current plan's pictures.
   - What it did: all 39 stayed blank, with no warning, even after Print. Moving a slider brought
     back the portrait and the steps, but not the 14 tiles.
3. **In high contrast mode, the colors and the strips can't be seen.**
   - Input: open the Dragon with forced colors, as Windows' contrast themes give. I emulated them.
     Choose Body.
   - Right answer: twelve colors to pick from, and each balloon laid out to scale, as README.md says.
   - What it did: every swatch but the chosen one is the same empty ring, so only its tooltip tells
     its color. A strip is just its numbers, with no bubbles, knot or spare length.
4. **"Turn it back" is cut off on a narrow phone.**
   - Input: turn the portrait on a screen that's 320 or 360 pixels wide.
   - Right answer: the whole button shows, as it does at 390.
   - What it did: it runs off the portrait's left edge, by 56 and 16 pixels. At 320 it reads
     "n it back".

### For the owner to decide

1. **On a phone that's on its side, Twist along doesn't fit.** At 844 by 390, it opens scrolled down
   to Next. For all 24 of the Dragon's steps, the step's number, its title and the top of its picture
   are out of sight until she scrolls, and Next goes with that. At 844 by 340, step 1's picture shows
   none of its bubble. Should it fit? She has a balloon in both hands.
2. **A bubble can be hidden inside another in the portrait.** README.md says that bubbles can pass
   through each other. This creature's steps make 10 orange beads, and its portrait shows 9. Of the
   12,000 creatures, 6 had a body bead almost on top of a bubble of the neck.

       ?animal=snout-10-pink.no_ears-0-pink.no_horns-0-pink.beaded_neck-6-blue-always_neck_bead.beaded_body-4-orange-always_body_bead.no_legs-0-pink.no_wings-0-pink.perky_tail-10-pink

3. **Undo doesn't put back a creature that's removed from the repertoire.** Only "Put it back" does,
   for 10 s. Undo takes back her last change to the open creature instead, and README.md doesn't say
   so. With no export, a slip on the × can lose a creature for good.
4. **A slider that's dragged away and back leaves a step of Undo that does nothing,** and clears
   Redo. Drag the Dog's neck from 9 to 20, and let go. Drag it to 35 and back to 20, and let go. It
   then takes two presses of Undo to get back to 9.
