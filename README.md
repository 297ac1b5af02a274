# Balloon Animal Inventor

Mix legs, necks, wings and ears into a glossy balloon creature, and get the order of twists that
would make it. It's a web page written in Stet, whose pages are experimental. It has been tried
only in Chromium.

    stet run --watch    # serves it at http://127.0.0.1:8080, with Node 22.15 or later
    stet prove          # proves its rules
    stet test           # runs its tests, which need Chromium
    stet release        # writes the site to site/dist

## Using it

- Start from a ready-made animal or **Surprise me**. Pick a style and a color for each part, and
  slide its length. Drag the portrait to turn it, or click a bubble to change that part.
- The instructions are below. Each balloon is laid out to scale, and each bubble has a picture with
  its length, its lettered twists, and a padlock where it's locked.
- **Routes** draws each balloon's way through the portrait. **Twist along** shows one large step at
  a time, and takes the arrow keys.
- Where a single route can't work, choose whether to **double a bubble** or **add a balloon**. Set
  the balloon length and the twist allowance to match your own balloons and hands.
- **Keep it** adds a creature to your repertoire, which stays in this browser. You can also copy a
  link, save the portrait, or print. A link holds the creature, but not your balloon settings.

## The rules

A creature is a network of bubbles that are joined at twists. A search suggests routes through it,
and `Plan.new` in [plan.stet](site/src/plan.stet) follows them only as far as the rules allow.

**These are proved,** for every network and whatever the search suggests:

- Every bubble is in exactly one step, which gives its own length, color and twists.
- Each bubble of a balloon starts at the twist where the one before it ended.
- No balloon uses more than its length. That counts its bubbles, a twist allowance after each, and
  4 cm for the knot.
- A balloon's bubbles are all its own color, so a new color always starts a new balloon.
- A plan has the creature's bubbles, unchanged, and any more are exact twins of them. With "Add a
  balloon" there are no twins.
- The portrait is painted from a list that has each of the plan's bubbles once, twins included.
- The instructions are the plan's steps in order, numbered from 1. A step is marked to end in a
  lock just when its bubble ends at a twist that's already there.

**These are only tested:**

- That plans are good. A balloon for every bubble would keep all of the rules above. On networks of
  up to five bubbles, the search matches a brute-force count of the fewest balloons. On a busy
  creature it stops after a fixed effort, and may use more balloons than it has to.
- That bubbles are doubled only when that saves a balloon, and that each balloon joins on to the
  work so far.
- That each part becomes the right bubbles, which are drawn at their lengths and meet at their
  twists.
- The words, letters and pictures of the steps, what reaches the screen, and all of the controls,
  links and saving.

No plan has been tried with a real balloon. The allowances are estimates, and bubbles in the
portrait can pass through each other where real ones would be pushed aside.

## Choices that the brief left open

- A step makes one bubble. A loop, such as a wing, is one bubble that's locked at its own start.
- A doubled bubble shows in the portrait, and has a step of its own. At most two are doubled in
  each stretch of one color, and never a loop or one of a pair.
- A slider sets a part's main bubble, such as each bead of a beaded neck. Small trimmings, such as
  a nose or a paw, keep their size.
- The eyes are drawn on with a pen, so they aren't bubbles.

## The code

All of it is in site/src.

| Job | Files |
|-|-|
| Planning | network, plan, routes, planner, guide |
| Creatures | color, parts, design, zoo, anatomy, creature, curves, vector, sculpture |
| Pictures | camera, scene and diagram say what to paint. picture, gloss and lettering paint it |
| State | studio, settings, repertoire, sketches |
| Views | app, stage, workbench, shelf, recipe, options, strip, walkthrough, sharing |

It uses Stet's look, icons, tabs, dialog, toasts, tooltips, shortcuts and undo. It leaves
extra/zoomable, since dragging the portrait turns it and doesn't pan it, and extra/data_table, since
the steps are pictures in a fixed order and not rows to sort.
