# The Theater in a Coat

A street performer wears a stage. He has four movements, and his puppets have eight limbs. You run
strings from his elbows, knees and hat so that a few gestures act a whole scene. There are eight
scenes, and a free play whose script writes itself and can be sent to a friend as a puzzle.

It's a web page of HTML and SVG, written in Stet. Stet's pages are experimental, and this one has
only been tried in Chromium.

    stet run --watch    # serves it at http://127.0.0.1:8080
    stet prove --thorough && stet test --thorough --scripts
    stet release        # writes the site to site/dist

## How to play

1. **Tie strings.** Drag from a glowing button on the performer, over an eyelet, to a ring on a
   puppet. Or press each in turn, with a mouse, a finger or the keyboard. A drag keeps an eyelet
   that you've chosen, and otherwise takes the one at its corner. An eyelet's number is on the card
   above it, and its leverage is inside it.
2. **Write gestures.** On each beat, each movement is still, small, medium or large. On a phone,
   a cue card above the squares has the heights that the beat wants.
3. **Set slack and leverage** in the list of strings. The performer holds the beat that you're on,
   and each twitch is traced back along its string in red. The notes open with the beat's count of
   twitches, and "Next twitch" steps through them.
4. **Keep still between lines.** A limb that rises on an extra beat is a twitch too.
5. **Practice a line** by pressing it. The beat is then compared with that line alone, and the
   limbs' names appear over its heights.
6. **Check your strings** with the switch above the lines. The prompter marks each as clean, twitchy
   or out of reach. Under the line that you're practicing, he says why, and can write its gesture.
7. **Perform,** to earn up to three coins. Your acts and coins are kept in the browser.
8. **Remix an act** with "Remix in free play", under the script. That copies its strings and beats
   to free play, where you can write new gestures and dare a friend. One Undo there takes it back.

## The rules

These come from [SPEC.md](SPEC.md):

- A string moves its puppet only after its slack is taken up.
- When several strings pull one limb, the one that demands the greatest lift decides.
- Scripted poses count only in order, and each is credited once.
- Every unwanted twitch is traced back along its string.

The brief left these open:

- The movements are a shrug (both elbows), a tip of the hat, a kick (left knee) and a stomp (right
  knee). Each pulls up to 3 notches, and they can be made together. An act has 1 to 8 beats.
- Leverage belongs to the eyelet, which takes one string. A string demands
  (pull − slack) × leverage, from 0 up to 3. If you choose no eyelet and drag over none, you get
  the nearest free one of the least leverage.
- A beat is compared with the first line that has no credit yet. It earns that credit if each limb
  that the line raises is at just that height.
- A twitch is a limb that's higher than that line wants, or that moves after the last line. It
  doesn't stop the credit.
- A beat is *extra* if it earns no credit and a later beat does. The puppets should be still on it,
  so each limb that it raises is a twitch. Its notes name the beat that plays the line, nothing on
  it falls short, and the script colors no heights for it. If no limb rises, it's a harmless pause,
  even if the performer moves.
- Beats after the last credit aren't extra, so an attempt that only falls short has no twitch.
- One coin is for playing every line, a second for no twitches as well, and a third for also using
  no more strings than the scene's par. A scene keeps its best result.
- Only a show that's played to its end earns coins, and free play earns none.
- When a show of scene 8 earns a coin, its review takes a curtain call in place of "Next scene".
  That gives the coins that the eight scenes hold, out of 24, leaving out any challenge's. It offers
  free play, and the first scene with fewer than three, which may be scene 8 itself.
- A show stops if its act or its scene changes, or if you turn to another beat.
- A scene's par is the fewest strings that play it cleanly. A challenge's is the number that its
  sender tied, even idle ones, so it may be more than it needs.
- Each scene has its own Undo, until the page is reloaded or another tab changes that scene's act.
- A double click cuts one string, or removes one beat. A separate click or key press takes the next.
- The eraser doesn't ask first. Undo brings the act back, but not after a reload.
- All progress is saved as one value. If two tabs save within about 3 ms, one change may be lost,
  even in another scene.
- If the page opens and can't read some or all of the saved progress, it says so until that's
  dismissed. A field that it doesn't know counts, and so does an act that no longer fits its scene.
  The next save clears the damage, except that such an act stays until its own scene is changed.
- On a phone that's held sideways, the stage stays on the left, and the rest scrolls beside it. The
  stage and the notes are each at least 320 pixels wide, in a window of at least 667 by 310.
- At 1366×700, 390×800 and 844×390, a beat's first trace is whole without scrolling the notes.
- A square or "Add a beat" stays under the finger that pressed it, so pressing one spot again and
  again changes that square alone. For that, free play's script goes under the gestures and the
  strings when it can't go beside them, and a page that gets shorter keeps its place.
- An address that names no scene opens the first one that has no coins.

**Tying,** by mouse or finger:

- A press that never leaves its button, ring or eyelet is one press, however it slips. One that
  lands near the edge may slip a little past it. Any farther, and it's a drag.
- Where buttons, rings and eyelets crowd together, a press or a drop goes to the one whose middle is
  nearest. A string that's dropped at a free eyelet waits there, and a taken one counts as nothing.
- An eyelet that you pressed, or put the string down at, stays whatever a drag then crosses, until
  you press or put it down at another. Pressing it again, or letting go of the string, forgets it.
- If you chose none, a drag takes the free eyelet at its corner, which is the point that's farthest
  out of its way. Any other drag takes the last free eyelet that it crosses.
- A drag ties nothing until it's dropped. Dropping it on nothing lets go of the string, as Escape
  does, and so does a drag that only joins two rings, or two of the performer's buttons.
- While a string is in hand, the prompt is in the stage's top left corner, clear of every button,
  ring and eyelet.

**Practice,** in the scenes and in challenges, but not in free play:

- Pressing a line practices it, and stops any show. That turns to the beat that has the line's
  credit. If none has, it counts on from the last credit, or the start, one beat a line, as far as
  the last beat.
- The present beat is compared with that line alone, and is never extra or stuck. The notes, the
  stage's traces and ghosts, the colored heights and the cue card all follow that line.
- The practiced line has the limbs' names above its heights.
- A beat *matches* the line if each limb that the line raises is at just that height, even if others
  twitch. The notes say whether it does, and if it does but wouldn't get that line's credit.
- Practice earns no credit or coin. The ticks, the beats' marks and the review are the real show's.
- The line stays chosen through edits, the eraser, Undo and turning to another beat. Pressing it
  again ends the practice, as do "End practice" in the notes, performing, leaving the scene and
  reloading. "Next twitch" doesn't.

**The prompter,** in the same places, costs no coins:

- "Check my strings" is off whenever a scene opens. While it's on, a line is marked *clean* if some
  gesture gives exactly its pose, *twitchy* if some gesture plays it but each of those twitches, and
  *out of reach* if none plays it.
- With the switch on, the practiced line has a reason, unless it's clean. That's the fewest limbs
  that no gesture can put at their scripted heights together. Limbs at 0 count only for a twitchy
  line. Of equally small sets, it's the one that has the leftmost column in which they differ.
- It also has "Write the gesture", unless it's out of reach. That gives the present beat the gesture
  that plays the line with the fewest twitches, then the fewest notches, then the smallest shrug,
  tip and kick. It's one edit, with one Undo, or none if the beat has that gesture already.

**Remixing,** from any scene or challenge:

- "Remix in free play" copies the act as it stands, and opens free play at beat 1. Like any other
  way of leaving the scene, that stops a show and ends practice.
- The copy replaces free play's strings and beats. It has the same beats in the same order, even
  still ones. Each string keeps its place in the list, its anchor, limb, slack and leverage.
- A string keeps its eyelet's number if that has the same leverage in free play. The others then
  choose in the order of the list. Each takes the free eyelet of its leverage whose number is
  nearest, and the lower on a tie.
- If the act has more strings of one leverage than free play has eyelets, a message says so, and
  nothing else happens.
- That's a limit: no act that plays scene 7 or 8 without a twitch can be remixed, and every act of
  scenes 1 to 6 can. Free play's rail has two ×3 eyelets and three ×2, while scene 7 needs three ×3
  and scene 8 four ×2. The challenges share that rail, so a longer one would change every challenge
  that's been sent.
- It doesn't ask first. It's one edit of free play, which one Undo there takes back, and a message
  says so. If free play has just those strings and gestures already, there's no step or message.
- If another tab has changed free play and this one hadn't heard, free play opens as it stands, and
  says so.
- A remix strikes the same pose on every beat as the act that it came from.
- Remixing changes no act but free play's, and nobody's coins.

## Known limits

- A beat that's picked up in one scene, and dropped after Back, reorders the other scene's act.
- A string's open menu outlasts Undo, and may then be another string's.
- With a touch screen, a first twitch's second trace can be cut off.
- A show that runs out of beats doesn't say that a beat is missing.
- Holding P starts and stops the show over and over.
- The page scrolls sideways at 320×640 and 640×360.
- In free play, where the script goes under the strings, Tab still reaches "Copy the link" before
  the stage.

## What's proved

These proofs are about what the rules work out. That the page asks them the right question, and
shows and saves their answer, is only tested. "Where the proofs stop" has more on that.

**Strings** (`rules/rig.stet`), for any strings and gesture:

- A limb rises if, and only if, one of its own strings is pulled past its slack.
- A string demands (pull − slack) × leverage, from 0 up to 3, and a limb's lift is the greatest of
  its strings' demands. Strings on other limbs don't affect it.
- Each string runs through an eyelet that exists, and no two share one.
- Tying, cutting, or setting a slack or an anchor changes just that. Moving a string to a taken
  eyelet swaps it with the string that was there. No edit changes an eyelet's leverage.

**Judging** (`rules/show.stet` and `fair_pay.stet`), for any act and script:

- A beat is credited just when it plays the first line that has no credit. No line is credited
  twice or out of order.
- A beat is extra just when it earns no credit and a later beat does. It points to the beat that
  does play the line that's waiting.
- Every limb that goes higher than its beat allows is one twitch, and no other is. A twitch blames
  just the strings that pulled too far, once each, and there's always at least one.
- A credited beat with no twitches shows exactly the scripted pose.
- A review counts the lines played, the twitches and the strings correctly.
- The first coin is earned just when each line is played by a beat of its own, in order.
- The second is earned just when the puppets strike exactly the script's poses, in order, and are
  still on every other beat. This takes it that every line moves a limb, which is only tested.
- The third is earned just when the second is, with no more strings than par.

**Finding fault** (`rules/remarks.stet`):

- A review leads to the first beat that has a twitch, or at which the script gets stuck for good. So
  a pause before a line that's played is never blamed.
- The script is never called stuck at a line that it gets past.

**Practice** (`rules/practice.stet`), for any act and line:

- Pressing a line picks the beat that has its credit, or else counts on as the rules above say.
- A practiced beat is never credited or extra. Each limb that's too high for the line is one twitch,
  which blames just the strings that lifted it too high. That the page keeps practice out of the
  show, and what the notes say of a match and its credit, is only tested.

**The prompter** (`rules/prompter.stet`), for any strings and line:

- A line is clean just when some gesture gives exactly its pose, and out of reach just when none
  plays it. Every gesture that plays a twitchy line twitches.
- He has a gesture to write unless the line is out of reach. It plays the line with the fewest
  twitches, and ties are settled as the rules above say. It makes no movement that has no string,
  and so none that its scene lacks.
- He has a reason unless the line is clean. It's the fewest limbs that no gesture puts at their
  heights together, chosen as the rules above say. Putting it into words, and that his order of
  limbs is that of the script's columns, is only tested.
- No show earns a coin while a line is out of reach, or a second while one is twitchy.
- If every line is clean and moves a limb, and there are no more strings than par, a show of just
  his gestures earns all three coins.

**Remixing** (`rules/remix.stet`), for any act:

- The copy has the same beats, and the same strings in the same order. Each string keeps its
  leverage, and goes through the eyelet that the rules above give it.
- The copy strikes the same pose as the original for every gesture, and so on every beat.
- Copying only fails if the act has more strings of one leverage than free play has such eyelets.
  Which scenes' acts that rules out is only tested.
- That the button saves the copy in free play, and changes no other act and no coins, is only
  tested.

**Keeping acts and coins** (`rules/career.stet` and `app.stet`):

- An edited act is accepted just when the act that it was made from is still the scene's. It then
  becomes that scene's act, and no other scene's is touched.
- Paying for a show gives its scene the greater of the coins that it had and what the act is worth.
  No other rule changes any coins, and none lowers them.
- A curtain call offers the first scene with fewer than three coins, and offers none just when the
  total is 24. That a lower total is right is only tested.
- No coins are paid for free play, or until the show has been through all of the act's beats. That
  each beat is really acted out on the way is only tested.
- The page only saves when it pays for a show, keeps an act or switches the music. This and the last
  rule rest on Stet's experimental model of a page.

**The animation** (`stage/figure.stet`), which moves the limbs by fractions of a notch:

- On any frame, a limb only moves toward the greatest of its strings' demands, and never past it. It
  doesn't rise unless one of those strings is past its slack. That it gets there is only tested.
- At each whole notch of pull, a string demands the same as it does in judging. So the pose that the
  animation aims for is the one that's judged.

**Making an act** (`rules/act.stet`, `scene.stet`, `career.stet` and `stage/draft.stet`):

- Adding or removing a beat leaves the strings and the other beats alone.
- A saved act is never used if its eyelets aren't its scene's, or if it has a string on a movement
  that the scene lacks.
- A saved act that can be read is only refused for those reasons, for a string on a limb that the
  script never raises, or by the check for two beats with one id. That check is only tested.
- If you choose no eyelet and drag over none, you get a free one of the least leverage.

**Dragging a string** (`stage/stroke.stet` and `draft.stet`), whatever way the drag goes:

- It has no end but those that you had chosen, began at or dropped it at. A drag from a button to a
  ring, or back, has just those two.
- Unless it's let go, it has the eyelet that you chose last. One that's dragged from an end to an
  eyelet isn't let go.
- If a press or a drop goes to a button, ring or free eyelet, no other's middle is nearer. That it
  goes to one at all, and not past a taken eyelet, is only tested. So are telling a press from a
  drag, and which eyelet a drag takes if you chose none.

## Where the proofs stop

- No claim says what's drawn, or that a control makes the right edit in the right scene. Nor does
  one say that the act and the scene that are paid for are those on the stage.
- The claims and the code share the tables that say which movement pulls each anchor, and where
  each movement's pull and each limb's lift or place in a reason is kept. Those are only tested.
- The proofs about acts and coins cover the progress that the page holds in memory. Saving it in the
  browser and reading it back are only tested. A change can still be lost there if two tabs save in
  the same instant, which nothing reports, or if the browser has no room, which the page says.
- An act or a scene's coins that can't be read start afresh by themselves. If the saved text's outer
  shape is broken, the whole game goes back to what an earlier version saved, or else starts afresh.
  Either way the next save keeps a copy of the damaged text. Damage that leaves a valid save, such
  as a changed digit or a scene's id that's misspelled, isn't noticed.

## What's checked at run time

- An act has 1 to 8 beats, and an edit names a string and an eyelet that exist.
- An act is only saved, or paid for, if its scene allows it.
- Saved text is checked against the ranges of its numbers and the rule about eyelets as it's read,
  and a challenge link is checked as it's opened.

## What's only tested

- Each scene can be won for three coins with the page's own controls.
- Each scene's par is the fewest strings that play it cleanly. `rules/par.tests` searches every rig
  that has fewer, and tries its search on generated rigs.
- The same search finds no way to play scene 7 or 8 cleanly with eyelets that free play has room
  for. Every act of scenes 1 to 6 fits.
- A link from free play can be won for three coins. One that's been edited by hand may not be.
- On generated rigs, with leverage and several strings to a limb, the animation has each limb just
  where the formula puts it on every frame, and comes to rest in the pose that's judged.
- The page's traces, credits and coins agree with a plain model, for seventeen acts of one scene.
- So does practice, for each line on each beat of six acts, and it changes no tick, mark or save.
  It starts, stays and ends as the rules say.
- The prompter agrees with a plain model that tries only the scene's movements, on generated rigs.
  On the page, his marks follow the strings, and his gesture is one edit to the present beat.
- A remix is one edit of free play, or none if that has the act already, even with other tabs open.
  It stops a show and ends practice. One that's refused changes nothing.
- A show that's finished does get its coins. One is stopped, and earns nothing, if its act or its
  scene changes, even from another tab. It never plays a beat out of turn.
- Undo and Redo agree with a plain model, for six runs of steps in two scenes and two tabs.
- A damaged act, or a damaged count of coins, costs no other, and the player is told of the loss.
- Progress is saved where Stet puts it back after a crash. No test kills a browser.
- The eyelet that's chosen for you is the nearest of its kind.
- A press that slips on its button does what Enter does there. A drag of two straight legs takes the
  eyelet at its corner, for generated ends and poses on the rails of scenes 4, 7 and 8.
- The prompt is in sight and covers no button, ring or eyelet, in seven sizes of window. Where the
  stage itself scrolls away, the prompt goes with it.
- No press moves the squares, in free play, a challenge and two scenes, in seven sizes of window,
  however far the page is scrolled. That a scroll bar doesn't move them was only tried by hand.
- The stage stays in sight while the squares are pressed, in seven sizes of window. The count of
  twitches, each trace and the eyelets' numbers can be read at 1366×700, 390×800 and 844×390. On an
  upright phone that's under 760 pixels high, the stage scrolls away, and only the cue card stays.
- At those three sizes, the first twitch is whole without scrolling, with up to two strings to
  blame, under the longest headline, a stuck script or practice. A third string may need a scroll.
  That's tested without a touch screen.
- At those sizes, a practiced line's heights, their limbs' names and its reason are in sight with
  the whole stage, and "Remix in free play" can be reached by pointer and by keys.
- The rest of what the page shows and does: the script, notes, cue card, review and curtain call,
  tying by pointer and by keys, double clicks, saving, two tabs that perform at once, fitting a
  phone, and keeping the focus in sight.

The music is played in a test, but nothing checks how it sounds.

## The code

In `site/src`, `rules/` has the rules and the scenes, with no vars or views. `stage/` draws the
theater and ties strings, and `panels/` has what's around it. `workshop.stet` holds the act that's
being made, `performance.stet` plays it, and `progress.stet` saves it.

It uses Stet's look, icons, tabs, dialogs, menus, toasts, tooltips and shortcuts, with extra/undo,
and extra/sortable for moving beats. It leaves out extra/data_table: the script and the strings look
like tables, but they're short lists whose order is fixed, with a sentence or controls across each
row and nothing to sort, filter or select. Strings aren't dragged by extra/sortable/dragging, which
calls a slip of a few pixels a drag, and doesn't report a press.
