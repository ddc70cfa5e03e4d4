# The Theater in a Coat

A street performer wears a stage. He has four movements, and his puppets have eight limbs. You run
strings from his elbows, knees and hat so that a few gestures act a whole scene. There are eight
scenes, and a free play whose script writes itself and can be sent to a friend as a puzzle.

It's a web page of HTML and SVG, written in Stet. Stet's pages are experimental, and this one has
only been tried in Chromium.

    stet run --watch    # serves it at http://127.0.0.1:8080
    stet prove --thorough && stet test --thorough --scripts
    stet release        # writes the site to site/dist

## How to play

1. **Tie strings.** Drag from a glowing button on the performer, over an eyelet, to a ring on a
   puppet. Or press each in turn, with a mouse, a finger or the keyboard.
2. **Write gestures.** On each beat, each movement is still, small, medium or large.
3. **Set slack and leverage** in the list of strings. The performer holds the beat that you're on,
   and each twitch is traced back along its string in red.
4. **Perform,** to earn up to three coins. Your acts and coins are kept in the browser.

## The rules

These come from [SPEC.md](SPEC.md):

- A string moves its puppet only after its slack is taken up.
- When several strings pull one limb, the one that demands the greatest lift decides.
- Scripted poses count only in order, and each is credited once.
- Every unwanted twitch is traced back along its string.

The brief left these open:

- The movements are a shrug (both elbows), a tip of the hat, a kick (left knee) and a stomp (right
  knee). Each pulls up to 3 notches, and they can be made together. An act has 1 to 8 beats.
- Leverage belongs to the eyelet, which takes one string. A string demands
  (pull − slack) × leverage, from 0 up to 3. If you choose no eyelet, you get the nearest free one
  of the least leverage.
- A beat is compared with the first line that has no credit yet. It earns that credit if each limb
  that the line raises is at just that height.
- A twitch is a limb that's higher than that line wants, or that moves after the last line. It
  doesn't stop the credit, and nor does a pause between lines.
- One coin is for playing every line, a second for no twitches as well, and a third for also using
  no more strings than the scene's par. A scene keeps its best result.

## What's proved

For every rig, sequence and script, in `site/src/rules/rig.stet` and `show.stet`:

- A limb rises if, and only if, one of its own strings is pulled past its slack.
- Each string demands what the formula above says, and a limb's lift is the greatest of its strings'
  demands.
- Each string runs through an eyelet that exists, and no two share one.
- A beat is credited just when it strikes the first pose that has no credit. No pose is credited
  twice or out of order.
- Every limb that goes too high is reported as a twitch, and no other is. A twitch names at least
  one string, and names just those that pulled too far.
- A credited beat with no twitches shows exactly the scripted pose.
- The coins follow from a show's totals as described. Adding up those totals is only tested.

## What's only tested

- Each scene can be won for three coins with the page's own controls. Nothing checks that its par
  is the fewest strings possible.
- A link from free play can be won for three coins. One that's been edited by hand may not be.
- The animation works in fractions of a notch, with its own copy of the rule. Tests check that it
  waits for slack and comes to rest in the pose that's judged.
- What the page shows and does: the script, notes, traces and review, tying by pointer and by keys,
  interrupted shows, undo, saving, two tabs, and fitting a phone.

The music is played in a test, but nothing checks how it sounds.

## The code

In `site/src`, `rules/` has the rules and the scenes, with no vars or views. `stage/` draws the
theater and ties strings, and `panels/` has what's around it. `workshop.stet` holds the act that's
being made, `performance.stet` plays it, and `progress.stet` saves it.

It uses Stet's look, icons, tabs, dialogs, menus, toasts, tooltips and shortcuts, with extra/undo,
and extra/sortable for moving beats and dragging strings. It leaves out extra/data_table: the script
and the strings look like tables, but they're short lists whose order is fixed, with a sentence or
controls across each row and nothing to sort, filter or select.
