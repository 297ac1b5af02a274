# Balloon Animal Inventor

This is a web page for a party entertainer who wants new balloon animals. You mix legs, necks, wings
and ears into a creature. The page paints its portrait, and gives the twists that would make it, one
step at a time and with a picture for each. It's written in Stet, whose pages are experimental.

## Try it

    stet run --watch    # serves it at http://127.0.0.1:8080, with Node 22.15 or later

Open that address, and click **Dragon** under the portrait. The count over the portrait becomes "6
balloons · 24 bubbles". Further down, "How to twist the Dragon" tells you to take 1 lime balloon, 3
orange balloons and 2 green balloons. Its steps begin like this:

> **Balloon 1: lime**
>
> Inflate about 38 cm, leave the rest flat, and knot it.
>
> 1. **Upper jaw 12 cm** The knot is A. Measure from A, and twist to make B.
> 2. **Head 7 cm** Measure from B, and twist to make C.
> 3. **Head, doubled 7 cm** Fold it beside bubble 2, and lock it at B.
> 4. **Lower jaw 12 cm** Measure from B, and twist to make D. Tie off, and trim what's left.

Step 3 makes a second head, so that the balloon can get back to B for the lower jaw. Click **Add a
balloon** to do without such bubbles, and the count becomes "8 balloons · 21 bubbles".

For a creature of your own, pick a style and a color for each part, and slide its length. You can
also start from **Surprise me**. Set the balloon length and the twist allowance, which is what each
twist takes, to match your own balloons and hands.

## The words used here

- A creature is a network of *bubbles* that are joined at *twists*. A *loop*, such as a wing, is a
  bubble that's locked at its own start. The eyes are drawn on with a pen, so they aren't bubbles.
- A *route* is one balloon's way through that network. A *plan* is a creature's routes in order, and
  each *step* of it makes one bubble.
- A *twin* is an exact copy of a bubble that lies beside it, and to *double* a bubble is to give it
  one. Where a single route can't work, the planner adds twins or balloons, as you choose.
- A *bundle* is two or more bubbles between the same two different twists, such as a pair of legs, a
  plump body, or a bubble and its twin.
- A *set* is the bubbles of one part that have the same name, apart from "left" and "right".
- A *stretch* is as many bubbles of one color as are joined together.
- Your *choices* are under each part's colors, folded away in **Doubling and balloons**. A set can
  be at **Auto**, which leaves it to the planner, **Always** or **Never**. A part can also have its
  **Own balloon**.
- An *offcut* is the spare length that's trimmed from a balloon once it's tied off. With **Use
  offcuts**, a later balloon can be made from it.

## What is proved

A search suggests routes, and `Plan.new` in [plan.stet](site/src/plan.stet) follows them only as far
as the rules allow. So these rules hold for every creature, whatever the search suggests. The proofs
cover the plan, its sentences and the list of what each picture holds. They don't cover the way from
the controls to the plan, or from there to the screen.

**The plan**

- Every bubble is in exactly one step, which gives its own length, color and twists.
- Each bubble of a balloon starts at the twist where the one before it ended.
- No balloon uses more than its length, though it may fit exactly. That counts its bubbles, a twist
  allowance after every one, 4 cm for the knot and 4 cm to tie off. Only the bubbles are inflated.
- A new color always starts a new balloon, and a part with Own balloon shares none with another.
- A bundle that fits on one balloon is never split, even if the creature then takes more balloons.
- A plan has the creature's bubbles, unchanged, and any more are their twins. A set is doubled whole
  or not at all, and a loop or a bubble in a bundle never is.
- A set at Never has no twins, and each bubble of one at Always has exactly one. With "Add a
  balloon", those are the only twins. The planner adds none that's too long to share a balloon with
  its original.

**The offcuts**

- With Use offcuts, each balloon in turn takes the shortest unused offcut of its color that's at
  least as long as it uses, and the earliest on a tie. What's left is then its own offcut. If
  there's no such offcut, or the box is unchecked, the balloon is new.
- So you're never sent for an offcut that isn't there yet, is too short or has been used.
- A part with Own balloon shares offcuts only among its own balloons.
- An offcut is kept just when a later balloon is made from it, and for that balloon.

**The words**

- The instructions are the plan's steps in order, numbered from 1, each under its own balloon. A
  balloon's first step says where the knot goes. Its last says to tie off, and either to trim what's
  left or which balloon to keep it for.
- A balloon that's made from an offcut begins with that offcut's length and the balloon that left
  it, and no other balloon does. The lengths in a balloon's heading are its own, add up, and are out
  of the new balloon or offcut that it's made from.
- Each twist has one letter of its own. "From" names the twist where a bubble starts, and "lock it
  at" or "twist to make" the one where it ends. A step says to lock just when that twist is already
  there, and "Fold it beside bubble N" names an earlier bubble between the same two twists.
- The balloons to take list each color once, with its number of new balloons, and then any offcuts.
- What a sentence says that doubling or your choices save or add is the change in the new balloons
  to take, between the two plans that it's given.
- If a bundle is too long for one balloon, a notice gives the length that it needs. A plan with no
  such bundle has no notice.

**The pictures**

- The portrait has each of the plan's bubbles once, twins included, in the color of its step.
  **Routes** keeps those bubbles and colors.
- A step's picture highlights just its own bubble, even while that grows in **Twist along**. Its
  labels have the step's length and letters, and a padlock just when it's locked. Each label is sent
  to be painted once, with its own text.
- **Print** asks for the current pictures, and waits for the page to be drawn.

**Changing a creature**

- Choosing a style or moving a slider changes no other part, and no color. Sliders and colors change
  no choice.
- Own balloon stays with its part through a change of style. The length and the sets' choices belong
  to the style, and a new style begins at Auto. A style that you go back to has those that it last
  had, also by way of None, so trying styles and coming back leaves the creature as it was.
- Clearing your choices leaves none, on the creature or remembered for another style.

The proofs say nothing of a call that panics. The page panics if a creature has more than 32 twists,
a bubble isn't 3 to 70 cm long, or an index is out of range. Those are checked as it runs, and tests
try every stop of every slider, and the creature with the most twists.

## What is only tested

Every rule in this section is only tested.

**Planning**

- Each part becomes the right bubbles and sets, in its color, and a bundle is of one part. A slider
  sets a part's main bubble, such as each bead of a neck. Trimmings, such as paws, keep their size.
- A stretch is a single route whenever it can be, by doubling if that's allowed. The planner adds at
  most two twins to a stretch, of different bubbles, and only if that saves a balloon. So it never
  doubles a set of three or more. Your twins at Always don't count toward its two.
- A part with Own balloon is planned as if it had a color of its own, and may take several balloons.
- Each balloon joins on to the work so far. A bundle's steps needn't be next to each other, so paws
  come between two legs.
- Plans use few balloons, as [Limits](#limits) measures. No plan is rearranged to leave better
  offcuts, so using them changes no route, twin, step or balloon number.

**The instructions**

- The words alone make the creature, from just the listed balloons and what you're told to keep, and
  none is left over. That includes the steps' titles, the order of the letters, and whether a loop
  is pinched or folded. Each balloon and step on the page has its own words and picture.
- Each balloon is laid out to scale on a strip, with its tie-off as a second knot before the pale
  spare length. An offcut's strip ends at its own length, at the same scale.
- The count over the portrait is of every numbered balloon, new or not.
- The sentence about doubling compares the plans with and without the planner's twins, with your
  choices in force in both, and says which bubbles are doubled. The planner goes by numbered
  balloons, so with offcuts, doubling can save no new ones, or add some. If the planner has no
  twins, offcuts don't change the sentence.
- The sentence about your choices compares the creature with the same one without them. **Clear my
  choices** is beside it, and is there even if your only choices are remembered ones.
- Each bundle that's split has its own notice, which names it.
- Twist along shows one large step at a time, in the same words, and takes the arrow keys. On a
  phone on its side, from 667 by 340 up, the words go beside the picture. All of a step shows at
  once, the picture is at least 270 pixels wide, and Next stays in one place.

**The portrait and the controls**

- Bubbles are drawn at their lengths, and meet at their twists. Drag the portrait to turn it, or
  click a bubble to change that part. In a narrow window, it never hides the focused control.
- Routes draws each balloon's route and knot, and numbers its steps. No label or knot covers
  another, so one that has no room sits nearby, and a number that has moved is on a line to its
  bubble.
- A part offers choices only for its sets that can be doubled. While it's None, its color and Own
  balloon are kept but can't be changed. Ready-made animals and surprises have no choices.
- A style that you haven't tried keeps the part's proportion. Opening a creature, Surprise me and a
  reload forget what's remembered for other styles, and Undo and Redo put it back as it was.
- Each choice, and clearing them, is one step of **Undo**. Undo and then **Redo** changes nothing.
  Ctrl+Z and Ctrl+Shift+Z do just what those buttons do, in the name field too. So do Ctrl+Y in that
  field, and Undo in the browser's own menus.

**Keeping and sharing**

- Your choices are part of the creature, so links, the repertoire, "Kept" and the tiles follow them.
  What's remembered for other styles isn't, and nor are your settings, which are saved in this
  browser. So one link can give a friend other twins and steps. Use offcuts is one of those
  settings. It's beside the balloon length, and is off at first.
- Tiles show a creature from the usual side and at the usual settings, so their twins can differ
  from yours. **Save picture** shows it from the side that you've turned it to.
- The address follows each change, so a reload keeps the creature. After 60 changes in 30 seconds,
  it waits for a pause of 200 ms. A part's choices follow its color there, as in
  `spiky_body-9-green-never_spike-own_balloon`, and can't be read if they don't suit its style.
- A link that can't be read stays as it is until you change something or press **Copy link**, which
  replaces it with the open creature's.
- **Keep it** adds a creature to your repertoire. Only **Put it back**, which shows for 10 seconds,
  restores one that you've removed. Undo doesn't.
- If any of the repertoire can't be read, a notice there says so, and isn't printed. An entry that
  lacks a name in text or a readable code counts as one unreadable creature. It stays saved, and
  never hides or loses another. Only a text with no readable list of entries is unreadable as a
  whole. The next Keep it moves that to the key "repertoire.unread" and begins a new repertoire,
  which ends the notice.
- A printout has the current plan's pictures, however soon it follows a change, by Print or by the
  browser's own command. It has the offcuts, the notices of split bundles and the sentence about
  your choices. Nothing that's open over the page changes it, and Twist along stays at its step.

A slow, exact solver judges the plans, and a model of the entertainer follows their words. Page
tests work the controls, read back the instructions, measure the strips and sample the pictures'
pixels. They see that a label has text, but can't read it. No test makes a real printout or opens
the browser's own menus, and a phone on its side is tried with just the Dragon and six random
creatures.

## Limits

**A plan needn't use the very fewest balloons.** To keep the sliders quick, the search gives up
after at most 300 dead ends, and tries again with one more balloon. So it can also add a twin that
you could do without, and a longer balloon can take more: one creature takes 7 balloons of 150 or
160 cm, and 5 of 135 cm. A test fails if any of these counts of balloons rises.

| Creatures | Needless balloons in all |
|-|-|
| Each ready-made animal's bubbles, at every setting | None |
| Any dog with two parts swapped, and 1,000 surprises, at the usual settings | None, and no needless twin |
| 1,000 random ones, at random settings, with "Add a balloon" | 19, and never two on one creature |
| The same, with "Double a bubble" | 21, and 13 needless twins |
| 300 random ones with random choices | 8 |
| 300 random ones with every set at Always | 48 |

The worst misses that were measured, with "Add a balloon" and random settings, are two balloons with
no choices (15 of 10,000 one-color creatures), three with mixed choices (8 of 10,000), and four with
every set at Always (1 of 10,000).

These are the other limits:

- No plan has been tried with a real balloon, and the allowances are estimates.
- Bubbles in the portrait can pass through each other, and a bead can be hidden inside another. Of
  12,000 creatures, 6 had a body bead almost on top of a bubble of the neck. The steps for this one
  make 10 orange beads, and its portrait shows 9:

      ?animal=snout-10-pink.no_ears-0-pink.no_horns-0-pink.beaded_neck-6-blue-always_neck_bead.beaded_body-4-orange-always_body_bead.no_legs-0-pink.no_wings-0-pink.perky_tail-10-pink

- The page has been tried only in Chromium. There, a slider's move on the busiest creature took
  about 75 ms. With every set at Always (55 bubbles) it took about 100 ms, since a creature with
  choices is planned once more without them.
- The repertoire stays in this browser, and has no export. A browser that's killed can lose the last
  minute's saves.
- In high contrast mode, the color swatches and the strips can't be seen.
- If the browser's graphics restart, the pictures go blank.
- "Turn it back" is cut off on narrow phones, such as those that are 320 or 360 pixels wide.
- A slider that's dragged away and back leaves an empty step of Undo, and clears Redo.

## The code

    stet prove          # proves its rules
    stet test           # runs its tests, which need Chromium
    stet release        # writes the site to site/dist

All of it is in site/src, and the tests for x.stet are in x.tests.

| Job | Files |
|-|-|
| Planning | network and plan have the rules. planner puts together her_twins, proposal (the planner's twins), twins (what those two share), routes and ordering. offcuts says what each balloon is made from |
| Words | guide words the steps, supplies the balloons to take, notices the split bundles, and verdicts the sentences about doubling and your choices |
| Creatures | color, parts, design, links, fitting, zoo, anatomy, creature, curves, vector, sculpture |
| Pictures | camera, scene and diagram say what to paint. picture, gloss and lettering paint it |
| State | studio, history (what makes a step of Undo), settings, repertoire, sketches |
| Views | app, undo_controls, stage, workbench, choices, shelf, recipe, options, strip, walkthrough, sharing |
| Only for tests | specimens makes creatures and plans, visitor works the page, and pixels reads a canvas. fewest is the exact solver, twister is the model of the entertainer, and phones tries small windows |

The page uses Stet's look, icons, tabs, dialog, toasts, tooltips, shortcuts and undo. It leaves
extra/zoomable, since dragging the portrait turns it and doesn't pan it, and extra/data_table, since
the steps are pictures in a fixed order and not rows to sort.
