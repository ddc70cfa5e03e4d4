# The Theater in a Coat

This is a puzzle game about a street performer who wears a puppet stage. He has four movements, and
his puppets have eight limbs. You run strings from his elbows, knees and hat, so that a few gestures
act a whole script and nothing else moves. There are eight scenes, and a free play whose script
writes itself and can be sent to a friend as a challenge.

It's a web page of HTML and SVG, written in Stet from the brief in [SPEC.md](SPEC.md). Stet's pages
are experimental, and this one has only been tried in Chromium.

## Win your first scene

Run `stet run` in this folder, and open http://127.0.0.1:8080/?scene=good-morning. If you've played
before, press the eraser at the top, which starts the scene over.

The script has three lines, and each gives a height for the queen's head and for her hand. One
string is tied already, so the small shrug on beat 1 plays line 1.

1. Press the gold button on the performer's hat, and then the ring on the queen's hand. That ties a
   second string.
2. Under "Gestures", press beat 2's Tip square three times, so that it shows L.
3. Press beat 3's Shrug square twice and its Tip square once, so that they show M and S.
4. Press "Perform". After about eleven seconds, the review says "Bravo! Bravissimo!" and pays three
   coins.

The question mark at the top opens "How to play", which lists the keys too.

## The rules

### Strings and gestures

- An *act* is some strings and 1 to 8 beats. Each beat has a *gesture*, in which each movement is
  still, small, medium or large, and so pulls its strings 0 to 3 notches.
- The movements are a shrug of both elbows, a tip of the hat, a kick of the left knee and a stomp of
  the right. They can be made together.
- A string runs from the performer, through an eyelet of its own, to a limb. An eyelet's number is
  on the card above it, and its *leverage* is inside it. In the list of strings, you can set each
  one's *slack*, move it or cut it.
- A string does nothing until its slack is taken up. It demands a lift of (pull − slack) × leverage,
  from 0 up to 3. When several strings pull one limb, the greatest demand decides.

### Judging and coins

- A gesture *plays* a line if each limb that the line raises is at just that height. A beat is
  compared with the first line that has no credit yet, and earns that credit if it plays the line.
  So lines count only in order, and once each.
- A *twitch* is a limb that's higher than that line wants, or that moves after the last line. It
  doesn't stop the credit. The performer holds the beat that you're on, and each twitch is traced
  back along its strings in red. The notes count them, and "Next twitch" steps through them.
- A beat is *extra* if it earns no credit and a later beat does. Every limb that it raises is a
  twitch, and if none rises it's a harmless pause. Its notes name the beat that plays the line, and
  it has no shortfalls or colored heights. Beats after the last credit aren't extra.
- One coin is for playing every line, a second for no twitches as well, and a third for also using
  no more strings than *par*. A scene's par is the fewest strings that play it cleanly, and a
  challenge's is the number that its sender tied, even idle ones.
- Only a show that's played to its end earns coins, and free play earns none. A scene keeps its best
  result. A show stops if its act or its scene changes, if you turn to another beat, or if you press
  a line to practice it.
- When scene 8 earns a coin, its review has a curtain call in place of "Next scene". That gives the
  eight scenes' coins out of 24. It offers free play, and the first scene that has fewer than three,
  which may be scene 8 itself.

### Tying

The performer's buttons, the puppets' rings and the free eyelets are all *pegs*. To tie a string,
drag from one end to the other, or press its pegs in any order, by mouse, finger or keyboard.

- A press that stays on its peg is one press, however it slips, and one that lands near the edge may
  slip a little past it. Anything farther is a drag, which ties nothing until it's dropped.
- A press or a drop goes to the peg whose middle is nearest. A taken eyelet counts as nothing.
- You choose an eyelet by pressing it, or by dropping the string there to wait. It stays until you
  choose another, press it again or let go of the string.
- If you chose none, a drag takes the free eyelet at its corner, which is the point that's farthest
  out of its way, or else the last free one that it crosses. Failing those, you get the nearest free
  eyelet of the least leverage.
- You let go of the string by Escape, by dropping it on nothing, or by a drag that only joins two
  rings or two buttons.

### Practice and the prompter

Every scene and challenge has both, and they cost no coins. Free play has neither.

- Pressing a line practices it, and turns to the beat that has its credit. If none has, it counts on
  from the last credit or the start, one beat a line, as far as the last beat.
- The present beat is then compared with that line alone, and is never extra or stuck. The notes,
  traces, ghosts, colored heights and cue card follow the line, and the limbs' names appear over it.
- The notes say whether the beat *matches*, or plays, the line, and if a match wouldn't get that
  line's credit. Practice earns nothing, so the ticks, the beats' marks and the review stay those of
  the real show.
- Practice lasts until you press the line again, press "End practice", perform, leave the scene or
  reload.
- "Check my strings" calls the prompter, and is off whenever a scene opens. He marks a line *clean*
  if some gesture gives exactly its pose, *twitchy* if every gesture that plays it twitches, and
  *out of reach* if none plays it.
- If the practiced line isn't clean, he names the fewest limbs that no gesture puts at their heights
  together. Limbs at 0 count only for a twitchy line. Of equally small sets, he takes the one that
  has the leftmost column in which they differ.
- If it isn't out of reach, "Write the gesture" gives the present beat the gesture that plays it
  with the fewest twitches, then the fewest notches, then the smallest shrug, tip and kick.

### Remixing

- "Remix in free play", under any other script, replaces free play's act with a copy of this one,
  and opens it at beat 1. It changes no other act and no coins.
- The copy strikes the same poses. It has the same beats and strings in the same order, and each
  string keeps its ends, slack and leverage.
- A string keeps its eyelet's number if that has the same leverage in free play. The others choose
  in the order of the list. Each takes the free eyelet of its leverage whose number is nearest, and
  the lower on a tie.
- If free play has too few eyelets of some leverage, a message says so, and nothing else happens.

### Undo and saving

- Each scene has its own Undo, until the page is reloaded or another tab changes that scene's act.
- The eraser, "Write the gesture" and a remix don't ask first, and each is one step of Undo, or none
  if it changes nothing. A remix's step is free play's, and comes with a message that says so.
- A double click cuts one string, or removes one beat. A separate click or key press takes the next.
- Acts and coins are saved in the browser. An address that names no scene opens the first one that
  has no coins.
- If another tab has changed an act and this one hadn't heard, an edit or a remix doesn't replace
  it. The page shows it as it stands, and says so.
- A saved act or count of coins that can't be read starts afresh by itself. If the save's outer
  shape is broken, the whole game goes back to what an earlier version saved, or else starts afresh.
- The page reports such a loss when it opens, until that's dismissed. An unknown field counts, and
  so does an act that no longer fits its scene. The next save clears the damage and keeps a copy of
  the damaged text, except that such an act stays until its own scene is changed.

### Windows

- On a phone, a cue card above the squares has the heights that the beat wants. Held sideways, the
  stage stays on the left, and the rest scrolls beside it. The stage and the notes are then each at
  least 320 pixels wide, in a window of at least 667×310.
- At the three *main sizes*, 1366×700, 390×800 and 844×390, a beat's first trace is whole without
  scrolling the notes.
- A square or "Add a beat" stays under the finger that pressed it. For that, free play's script goes
  under the strings when it can't go beside them, and a page that gets shorter keeps its place.
- While a string is in hand, a prompt in the stage's top left corner says what to do next. It covers
  no peg.

## Known limits

- No act that plays scene 7 or 8 without a twitch can be remixed, though every act of scenes 1 to 6
  can. Free play has two ×3 eyelets and three ×2, while scene 7 needs three ×3 and scene 8 four ×2.
  The challenges share that rail, so a longer one would change every challenge that's been sent.
- A challenge whose link was edited by hand may be impossible to win.
- If two tabs save within about 3 ms, one change may be lost without a word, even in another scene.
  Changes are also lost if the browser has no room, which the page says.
- Damage that leaves a valid save, such as a changed digit or a misspelled scene, isn't noticed.
- A beat that's picked up in one scene, and dropped after Back, reorders the other scene's act.
- A string's open menu outlasts Undo, and may then be another string's.
- With a touch screen, a first twitch's second trace can be cut off. A third may need a scroll on
  any screen.
- A show that runs out of beats doesn't say that a beat is missing.
- Holding P starts and stops the show over and over.
- The page scrolls sideways at 320×640 and 640×360.
- On an upright phone that's under 760 pixels high, the stage and its prompt scroll away, and only
  the cue card stays.
- In free play, where the script goes under the strings, Tab still reaches "Copy the link" before
  the stage.

## What's proved

The proofs cover what the rules work out, for any strings, gestures and script. No claim says what's
drawn, that a control makes the right edit in the right scene, or that the act and scene that are
paid for are those on the stage. The claims also share the code's tables of movements and limbs,
which are only tested.

- **Strings.** A limb rises just when one of its own strings is pulled past its slack, and its lift
  is the greatest of their demands. Each string runs through an eyelet that exists, and no two share
  one. Tying, cutting, or setting a slack or an anchor changes just that, and moving a string to a
  taken eyelet swaps the two. No edit changes an eyelet's leverage.
- **Judging.** Just the beats that the rules above name are credited or extra, and just the limbs
  that go too high twitch, once each. A twitch blames just the strings that pulled too far, once
  each, and there's always at least one. A credited beat with no twitches shows exactly the scripted
  pose.
- **Reviews.** A review counts the lines, twitches and strings correctly. It leads to the first beat
  that has a twitch, or at which the script gets stuck for good. The script is never called stuck at
  a line that it gets past.
- **Coins.** The first is earned just when each line is played by a beat of its own, in order. The
  second is earned just when the puppets strike exactly the script's poses, in order, and are still
  otherwise. That takes it that every line moves a limb, which is only tested. The third is earned
  just when the second is, within par.
- **Practice.** Pressing a line picks the beat that the rules say. A practiced beat is never
  credited or extra, and its twitches are traced against that line. What the notes say of a match
  and its credit is only tested.
- **The prompter.** His marks, gestures and reasons follow the rules above, and he makes no movement
  that has no string. No show earns a coin while a line is out of reach, or a second while one is
  twitchy. If every line is clean and moves a limb, and the strings are within par, a show of just
  his gestures earns all three. His words, and that his order of limbs is the script's, are only
  tested.
- **Remixing.** The copy has the beats, strings and eyelets that the rules above give it, and
  strikes the same pose for every gesture. It's only refused if free play has too few eyelets of
  some leverage.
- **Progress,** as it's held in memory. An edit is accepted just when it was made from the scene's
  present act, and touches no other scene's. A show leaves its scene the greater of its old coins
  and what the act is worth, and nothing else changes any coins. A curtain call offers the first
  scene with fewer than three, and none just when the total is 24. A lower total is only tested.
- **Paying and saving.** No coins are paid for free play, or until the show has been through every
  beat. The page only saves when it pays for a show, keeps an act or switches the music. These two
  rest on Stet's experimental model of a page.
- **Acts.** Adding or removing a beat leaves the strings and the other beats alone. A saved act is
  never used with eyelets or a movement that its scene lacks. One that can be read is only refused
  for that, for a string on a limb that the script never raises, or by the check for two beats with
  one id, which is only tested.
- **Tying.** A dragged string has no end but those that you chose, began at or dropped it at, and a
  drag between a button and a ring has just those two. Unless it's let go, it has the eyelet that
  you chose last, and a drag from an end to an eyelet isn't let go. If you take no eyelet, you get a
  free one of the least leverage. If a press or a drop goes to a peg, no other peg is nearer.
- **The animation.** A limb only moves toward its strings' greatest demand, never past it, and
  doesn't rise unless one of them is past its slack. The pose that it aims for is the one that's
  judged.

Some rules are checked as the page runs instead. An act has 1 to 8 beats, an edit names a string and
an eyelet that exist, and an act is only saved or paid for if its scene allows it. Saves and
challenge links are checked as they're read.

## What's only tested

- Each scene can be won for three coins with the page's own controls, and so can a link from free
  play. The example above is a test too.
- A search of the rigs confirms each scene's par, and that scenes 7 and 8 can't be played cleanly on
  free play's rail. The search itself is tried on generated rigs.
- Plain models agree with the page's traces, credits and coins for seventeen acts of one scene, with
  practice for six acts, and with Undo and Redo for six runs in two scenes and two tabs. Others
  agree with the prompter and with each frame of the animation on generated rigs, and the animation
  comes to rest in the judged pose.
- A finished show acts out each beat in turn and gets its coins. Practice stays out of the show, and
  a remix is saved in free play alone.
- Saving, reading back, damaged saves and two tabs at once are tested. Progress is kept where Stet
  puts it back after a crash, but no test kills a browser.
- Telling a press from a drag, that either reaches a peg at all, and which eyelet you get if you
  chose none are tested. Touch has only been emulated.
- In seven sizes of window, the squares stay still, the stage stays in sight and the prompt covers
  no peg. That a scroll bar doesn't move the squares was only tried by hand.
- At the main sizes, with a mouse, the first twitch is whole with up to two traces. The count of
  twitches, the eyelets' numbers and a practiced line's advice can be read, and the remix button can
  be reached.
- The rest of what the page shows and does is tested too, from the script and the notes to the keys
  and the focus. The music is played in a test, but nothing checks how it sounds.

## The code

    stet run --watch    # serves the page, and follows your edits
    stet prove --thorough && stet test --thorough --scripts
    stet release        # writes the site to site/dist

In `site/src`, `rules/` has the rules, their claims and the scenes, with no vars or views. `stage/`
draws the theater and ties strings, and `panels/` has what's around it. `workshop.stet` holds the
act that's being made, `performance.stet` plays it, and `progress.stet` saves it. `app.stet` lays
out the page, and `steady.stet` keeps the squares still.

The page tests share three files of helpers. `player.tests` works the controls, `hand.tests` opens a
window and points in it, and `saves.tests` plants and reads a save. The spec functions and the
tests' models and searches look like copies of the code on purpose, so don't merge them with it.

The page uses Stet's look, icons, tabs, dialogs, menus, toasts, tooltips and shortcuts, with
extra/undo, and extra/sortable for moving beats. It leaves out extra/data_table, because the script
and the strings are short lists with nothing to sort, filter or select. Strings aren't dragged by
extra/sortable/dragging, which calls a slip of a few pixels a drag, and doesn't report a press.
