# Balloon Animal Inventor

Mix legs, necks, wings and ears into a glossy balloon creature, and get the order of twists that
would make it. It's a web page written in Stet, whose pages are experimental. It has been tried
only in Chromium.

    stet run --watch    # serves it at http://127.0.0.1:8080, with Node 22.15 or later
    stet prove          # proves its rules
    stet test           # runs its tests, which need Chromium
    stet release        # writes the site to site/dist

## Using it

- Start from a ready-made animal or **Surprise me**. Pick a style and a color for each part, and
  slide its length. Drag the portrait to turn it, or click a bubble to change that part.
- Going back to a style gives the length that it last had on this creature, also by way of None. One
  that you haven't tried keeps the part's proportion. Opening a creature, Surprise me and a reload
  forget those lengths, and Undo and Redo put them back as they were at that step. They're no part
  of the creature, so they aren't in a link or the repertoire, and don't affect "Kept".
- Ctrl+Z and Ctrl+Shift+Z do just what **Undo** and **Redo** do, in the name field too. So do Ctrl+Y
  in that field, and Undo in the browser's own menus. Undo and then Redo leaves the creature and its
  name as they were.
- The instructions are below. Each balloon is laid out to scale, and each bubble has a picture with
  its length, its lettered twists, and a padlock where it's locked.
- Every balloon keeps 4 cm to tie off, which is laid out as a second knot, before the pale length
  that's spare. It isn't inflated, and an exact fit is allowed.
- **Routes** draws each balloon's way through the portrait, and numbers its steps. A number with no
  room on its bubble sits nearby, on a line. **Twist along** shows one large step at a time, and
  takes the arrow keys. On a phone on its side, from 667 by 340 up, the words go beside the picture.
  All of a step shows at once, the picture is at least 270 pixels wide, and Next stays in one place.
- Where a single route can't work, choose whether to **double a bubble** or **add a balloon**. Set
  the balloon length and the twist allowance to match your own balloons and hands.
- A plan needn't use the very fewest balloons. To keep the sliders quick, the search gives up after
  at most 300 dead ends, and tries again with one more balloon. About 1 to 3 in 100 busy creatures
  get a balloon too many, or a twin that they could do without. With every set at Always, about 1 in
  6 gets a balloon too many.
- With "Add a balloon" and drawn settings, the worst misses that were measured are two balloons with
  no choices (15 of 10,000 one-color creatures), three with mixed choices (8 of 10,000), and four
  with every set at Always (1 of 10,000). Surprises hardly ever miss. A longer balloon can take
  more: one creature takes 7 balloons of 150 or 160 cm, and 5 of 135 cm.
- **Keep it** adds a creature to your repertoire, which stays in this browser and has no export. A
  browser that's killed can lose the last minute's saves. Only **Put it back**, which shows for 10
  seconds, restores a creature that you've removed. Undo doesn't.
- If the repertoire can't be read, or some of its creatures can't, a notice there says so, and isn't
  printed. An entry that lacks a name in text or a readable code, whatever else it is, counts as one
  unreadable creature and stays saved. It never hides or loses another. Only a text with no readable
  list of entries is unreadable as a whole. The next Keep it moves that to the key
  "repertoire.unread" and begins a new repertoire, which ends the notice.
- You can also copy a link, save the portrait, or print. Links and kept creatures don't hold your
  balloon settings, so the same link can give a friend other twins and other steps.
- **Save picture** shows the creature from the side that you've turned it to. Tiles are always from
  the usual side and at the usual settings, so their twins can differ from yours.
- A printout has the current plan's pictures, however soon it follows a change, by **Print** or by
  the browser's own command. It's the same with Twist along open, which stays at its step.
- The address follows each change, so a reload keeps the creature. After 60 changes in 30 seconds,
  it waits for a pause of 200 ms. A link that can't be read stays as it is until you change
  something or press **Copy link**, which replaces it with the open creature's.

## Bundles and matching bubbles

- A *bundle* is two or more bubbles between the same two different twists, such as a pair of legs, a
  plump body, or a bubble and its twin. It comes from one balloon whenever it fits on one, even if
  the creature then takes more. Its steps needn't be next to each other: paws come between two legs.
- A bundle that can't fit is split. The instructions, printed too, name it and the length of balloon
  that it needs. The planner adds no twin that would have to be split off.
- *Matching bubbles* belong to one part, and have the same name apart from "left" and "right". The
  planner doubles a whole set or none of it, and adds at most two twins to a stretch. So it never
  doubles a set of three or more, such as a spiky body's.
- In Routes, every balloon's knot shows. One that another knot or a number would hide sits nearby.

## Your choices

Each part has these under its colors, folded away in **Doubling and balloons**.

- It lists its sets that can be doubled. **Auto** leaves a set to the planner, and **Never** gives
  it no twins. **Always** gives each of its bubbles one twin, even with "Add a balloon", and those
  don't count toward the planner's two. Loops and designed bundles offer no choice.
- **Own balloon** plans a part as if no other had its color. It may take several balloons. Like its
  color, it's kept but can't be changed while the part is None.
- The sentence about what doubling saves counts only the planner's twins, with your choices in force
  either way. Another, which is printed, says what your choices add or save, against the same
  creature and settings with none. **Clear my choices**, beside it, removes them all, remembered
  ones too. It's there even if those are the only ones.
- Choices are part of the creature, so links, the address, the repertoire, "Kept" and tiles follow
  them. Each choice, and clearing, is one step of Undo. Ready-made animals and surprises have none,
  and a creature with none has the link that it always had. A link whose choices don't suit its
  styles can't be read.
- Sliders and colors change no choice. Own balloon stays with its part through a change of style, as
  its color does. Doubling choices belong to the style. They begin at Auto, and are remembered and
  forgotten just as its length is.
- In a link, a part's choices follow its color, as in `spiky_body-9-green-never_spike-own_balloon`.
- A creature with choices is planned once more, without them. In Chromium, a slider's move on the
  busiest creature took about 100 ms with every set at Always (55 bubbles), and 75 ms with none.

## Offcuts

**Use offcuts** is beside the balloon length. It's off by default, and is saved with your other
settings, so it's no part of a link or of "Kept". While it's off, every balloon is a new one.

- A balloon's *offcut* is the spare length that's trimmed after it's tied off. In order, each
  balloon is made from the shortest earlier offcut of its color that's at least as long as it uses,
  with its own knot and tie-off. On a tie, it's that of the lowest-numbered balloon. What's left is
  then this balloon's offcut. A balloon with no offcut that it can use is a new one.
- You're never sent for an offcut that isn't there yet, is too short, or has been used.
- A part with **Own balloon** takes no other part's offcut, and gives no other part its own. Its
  balloons can use each other's.
- A balloon's preparation says which offcut to take. Its heading gives that length, and its strip
  ends there, at the usual scale. The balloon that gives it ends by saying to keep what's left.
  Twist along and printouts say the same.
- The balloons to take count only new ones, and a last item counts any offcuts. The count over the
  portrait is of every numbered balloon.
- The sentences about doubling and your choices compare the new balloons to take. The planner still
  goes by numbered ones, so doubling can save no new balloons, or add some. A creature with none of
  the planner's twins has the same sentence about doubling as without offcuts.
- Routes, twins, steps and balloon numbers don't change, and no plan is rearranged to leave better
  offcuts.

## Limits

- In high contrast mode, the color swatches and the strips can't be seen.
- If the browser's graphics restart, the pictures go blank.
- "Turn it back" is cut off on narrow phones, such as those that are 320 or 360 pixels wide.
- A bead can be hidden inside another in the portrait. Of 12,000 creatures, 6 had a body bead almost
  on top of a bubble of the neck.
- A slider that's dragged away and back leaves an empty step of Undo, and clears Redo.

## The rules

A creature is a network of bubbles that are joined at twists. A search suggests routes through it,
and `Plan.new` in [plan.stet](site/src/plan.stet) follows them only as far as the rules allow.

**These are proved,** for every network and whatever the search suggests. The proofs cover the plan,
its sentences, and the list of what each picture holds. The rest is only tested: that your controls
and settings reach the plan, that each balloon and step on the page shows its own offcut, words and
picture, and how and where anything is painted. The proofs say nothing of a call that panics.

The plan:

- Every bubble is in exactly one step, which gives its own length, color and twists.
- Each bubble of a balloon starts at the twist where the one before it ended.
- No balloon uses more than its length. That counts its bubbles, a twist allowance after each, the
  last included, 4 cm for the knot and 4 cm to tie off.
- A balloon's bubbles are all its own color, so a new color always starts a new balloon.
- A plan has the creature's bubbles, unchanged, and any more are exact twins of them. A loop is
  never doubled, and nor is a bubble that shares both its twists with another. With "Add a balloon"
  the only twins are those at Always.
- A bundle that fits on one balloon is never split, and the planner adds no twin that's too long to
  fit beside its original. That a creature's bundles are each of one part and color is only tested.
- No set of matching bubbles is partly doubled. A set at Never has no twins, and each bubble of one
  at Always has exactly one. A part with Own balloon shares no balloon with another part. Which
  bubbles make up a set, and which sets a style offers, is only tested.

The offcuts:

- An offcut that you're sent for is just what an earlier balloon of the same color left, and is long
  enough. No two balloons take the same one, and a part with Own balloon shares none with another
  part.
- With Use offcuts, a balloon is new only if no such offcut is left. Otherwise it takes the
  shortest, and the earliest on a tie. Without it, every balloon is new and nothing is kept.
- An offcut is kept just when a later balloon is made from it, and for that balloon.

The words:

- The instructions are the plan's steps in order, numbered from 1, each under its own balloon. A
  balloon's first step says where the knot goes, and its last says to tie off, and whether
  to trim what's left or which balloon to keep it for.
- A balloon's preparation names an offcut just when it's made from one, with that offcut's length
  and the balloon that left it.
- A twist has the same letter in every step, and no two twists share one.
- "From" names the twist where the bubble starts, and "lock it at" or "twist to make" the one where
  it ends. A step says to lock just when that twist is already there.
- "Fold it beside bubble N" names an earlier bubble that runs between the same two twists.
- The balloons to take list each of the plan's colors once, with how many new balloons it has of
  that color, and then the number of offcuts, if any. The lengths in a balloon's heading are its
  own, add up, and are out of the new balloon or offcut that it's made from.
- What a sentence says that doubling or your choices save or add is the change in the balloons to
  take, between the two plans that it's given, with offcuts or without. That those are the right two
  plans, and which bubbles it says are doubled, is only tested.
- If a bundle is too long, a notice gives the length that it needs, and a plan with no such bundle
  has no notice. That each such bundle has its own notice, which names it, is only tested.

The pictures and the design:

- The portrait has each of the plan's bubbles once, twins included, in the color of the one step
  that makes it. Routes keeps those bubbles and colors. Its lines and step numbers are only tested.
- A step's picture highlights just that step's bubble. Its labels have that step's length and
  letters, and a padlock just when the step is locked. That holds while it grows in Twist along,
  too.
- Each label is sent to be painted once, with its own text.
- Choosing a style or moving a slider changes no other part, and no color.
- Sliders and colors change no choice. A change of style keeps Own balloon, and a style that hasn't
  been tried begins at Auto. Clearing leaves no choice, on the creature or remembered.
- Choosing a style loses no length or doubling choice of a style that has been tried. Trying any
  styles for a part and coming back, with no other change, leaves the creature as it was. Which
  controls keep those, and which forget them, is only tested.

**These are checked as it runs,** and a failure is a panic: that a creature has at most 32 twists,
that its bubbles are 3 to 70 cm long, and that indexes are in range. Tests try every stop of every
slider, and the creature with the most twists.

**These are only tested:**

- That plans use few balloons. A balloon for every bundle and every other bubble would keep all of
  the rules above. A slow, exact solver in [fewest.tests](site/src/fewest.tests) is the judge. Each
  ready-made animal gets the fewest balloons for its bubbles at every setting. The search stops
  after a fixed effort, so with "Add a balloon", 19 of 1,000 drawn creatures get one more than they
  need. Of 300, those with drawn choices get 8 needless balloons in all, and those with every set at
  Always get 48. A test fails if any of that rises.
- That a stretch of one color is made as a single route whenever it can be, by doubling if that's
  allowed. The planner adds at most two twins to a stretch, of different bubbles, and only if it
  then takes fewer balloons than with "Add a balloon".
- That a part with Own balloon is planned just as if it had a color of its own, and the sentences
  about doubling for a creature with none of the planner's twins.
- That the right bubbles are doubled. At the usual settings, the solver finds no better choice and
  no spare twin for any dog with two parts swapped, or for 1,000 surprises. Busier creatures and
  other settings can miss: the 1,000 drawn ones get 21 needless balloons and 13 needless twins in
  all. A test fails if their balloons rise.
- That each balloon joins on to the work so far.
- That the words make the creature. In [twister.tests](site/src/twister.tests) a model of the
  entertainer follows the sentences alone, with and without offcuts. She has only the listed
  balloons and what she's told to keep, and must use them all and never run short. That also covers
  the order of the letters, the steps' titles, and whether a loop is pinched or folded.
- That each part becomes the right bubbles in its chosen color, which are drawn at their lengths and
  meet at their twists, that labels and routes are in the right places, and that no label or knot
  covers another.
- What reaches the screen. Page tests read back the Dog's and the Dragon's instructions, and sample
  the pixels of portraits, step pictures and labels. They see that a label has text, but can't read
  it. They measure strips, and see that an offcut's ends at its own length.
- That the pictures are current when printing begins. It's proved that Print asks for them and then
  waits for the page to be drawn, but no test makes a real printout.
- That what's open over the page doesn't change a printout's words or where its pictures go.
- That a damaged entry hides and loses no other creature, for drawn lists that hold any JSON.
- That the keys in the name field match Undo and Redo, and that Undo and then Redo changes nothing,
  in drawn sessions. No test opens the browser's own menus.
- That Twist along fits a phone on its side, for the Dragon and six drawn creatures.
- The controls, links and saving, and that the portrait doesn't hide the focus in a narrow window.

No plan has been tried with a real balloon. The allowances are estimates, and bubbles in the
portrait can pass through each other where real ones would be pushed aside.

## Choices that the brief left open

- A step makes one bubble. A loop, such as a wing, is one bubble that's locked at its own start.
- A doubled bubble shows in the portrait, and has a step of its own. The planner doubles at most two
  in each stretch of one color, and never a loop or one of a pair that lies side by side.
- A slider sets a part's main bubble, such as each bead of a beaded neck. Small trimmings, such as
  a nose or a paw, keep their size.
- The eyes are drawn on with a pen, so they aren't bubbles.

## The code

All of it is in site/src.

| Job | Files |
|-|-|
| Planning | network, plan, routes, planner, offcuts, guide |
| Creatures | color, parts, design, fitting, zoo, anatomy, creature, curves, vector, sculpture |
| Pictures | camera, scene and diagram say what to paint. picture, gloss and lettering paint it |
| State | studio, settings, repertoire, sketches |
| Views | app, stage, workbench, choices, shelf, recipe, options, strip, walkthrough, sharing |
| Only for tests | specimens draws creatures, fewest and twister judge their plans, and pixels reads a canvas |

It uses Stet's look, icons, tabs, dialog, toasts, tooltips, shortcuts and undo. It leaves
extra/zoomable, since dragging the portrait turns it and doesn't pan it, and extra/data_table, since
the steps are pictures in a fixed order and not rows to sort.
