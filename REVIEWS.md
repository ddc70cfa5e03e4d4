# Reviews

## 2027-01-09, of 625d502

I found four bugs, all in the controls or the layout. None is in the rules, the coins or saving.

### What I tried

All of this was on the built page in Chromium, by mouse, keys and an emulated touch screen.

- Random edits, Undo, Redo and remixes in six scenes and two challenges, against a model written
  from README.md. The ticks, traces, marks, written gestures, remixed poses and links all agreed.
- A separate search of the rigs within par for scenes 5, 7 and 8. None beats its par.
- Seventeen odd or damaged links, five damaged saves, a full store, a killed browser, two tabs that
  save at once, and coming back to a tab after another had changed its act.
- Double clicks on the remix button, remixing over free play's work and getting it back, keys in the
  review, a show that ends under the help, and Back or Undo while a beat is being moved.

### Bugs, worst first

1. **On a phone, a tap on the sword's ring can tie the leg.**
   - Input: a touch screen of 390×800 or 844×390, in scene 3. Tie the left knee through eyelet 1 to
     the sword, and through eyelet 4 to the leg. Give beat 1 a small kick, so that the sword is at 1
     and the leg at 3. Tap the knee's button, and then the very middle of the sword's ring.
   - Right: the third string goes to the sword, whose ring is in plain sight and was pressed.
   - Seen: it goes to the knight's leg. In that pose the tap also picks the leg at 360×800, 375×667
     and 667×375. A mouse at 1366×700 gets the sword.

2. **A beat that's picked up in one scene can reorder another scene's act.**
   - Input: open the untouched scene 2, and then choose scene 1. Focus beat 1's handle, and press
     Space and then Right. Go Back, and press Space.
   - Right: scene 2 still has a small, a medium and a large shrug. None of its beats was picked up,
     and a peg that's held through Back ties nothing.
   - Seen: scene 2's shrugs become medium, small, large. With the mouse, going Back while dragging
     beat 1 to the end, and then letting go, leaves them medium, large, small.

3. **On a phone, the prompt to press a button on the performer hides his knees' buttons.**
   - Input: scene 3 at 390×800, with a touch screen. Tap the ring on the knight's leg.
   - Right: the left knee's button stays in sight. It's the scene's only one, and is what the prompt
     asks for next.
   - Seen: "From the knight's leg, through an eyelet if you like, to a button on the performer" lies
     over it, on a nearly opaque ground, so no button seems to be left. A tap there still works.

4. **With a touch screen, a first twitch with two strings to blame is cut off.** This one is small.
   - Input: `?scene=2-30000000-10000000` at 390×800 or 844×390. Tie the right elbow to the queen's
     head through eyelets 4 and 9. Add a beat, and give beats 1 and 3 a medium shrug.
   - Right: on beat 3, the twitch is whole without scrolling, as README.md says for those sizes.
   - Seen: the lowest 6 of the second trace's 15 pixels are cut off. The same happens under a
     practiced match that gets no credit. The tests of these sizes have no touch screen.

### For the owner to decide

- **No act that plays scene 7 or 8 without a twitch can be remixed.** README.md said "some". The
  search found that every such rig has three ×3 strings in scene 7, and four ×2 in scene 8, which is
  one more than free play takes. I won both scenes, and both remixes were refused. The message says
  to cut a string or change its leverage, but no act that then fits is free of twitches. So the
  ticket's "when a scene works" is never met in the last two scenes. Should the rail be longer?
- **A remix or the eraser, and then a reload, loses the earlier act for good.** A remix does that to
  an act that isn't on the screen, even from a scene with no strings. Its message promises Undo,
  and doesn't say that a reload ends it. Should the replaced act be kept?
- **Two tabs that save in the same instant lose a change, and neither says so.** That happened in 19
  of 20 tries, in different scenes, and in none with 5 ms between them. A player can hardly do it.
- **A save whose outer shape is broken costs every act and coin,** as when its text is cut short.
  The page says so, but has no way to get them back.
- **A link that's cut just after a pose opens as a shorter challenge, with no warning.** One that's
  edited, such as `?scene=1-10000000-02000000`, says "Someone played this with 1 string", which
  nobody can.

## 2027-01-09, of 9ca5bb5

This second review looked where the first didn't, at the same code. I found three more bugs, all in
the controls. Each makes an edit that the player didn't ask for, which Undo can take back.

### What I tried

All of this was on the built page in Chromium, by mouse, keys and an emulated touch screen.

- Tying by drags from either end, drops at an eyelet, long presses, and presses that slip.
- Pressing one spot again and again, double taps, held keys, 250 steps of Undo, the strings' menus,
  moving beats with a finger, and copying the link.
- Tablets, the ticket's case 6 with a touch screen, and sideways scrolling at 140 sizes of window.
- A browser that blocks storage, a tab that's frozen in a show, and a show that ends during a drag
  or under an open menu. None lost anything without saying so.
- The prompter's reasons for 240 lines on random rigs, against a separate model. All agreed. On the
  largest challenge, with the processor slowed six times, an edit took a tenth of a second.

### Bugs, worst first

1. **In free play, the squares move under the finger, so the next tap writes another movement.**
   - Input: untouched free play, with a touch screen of 1024×768. Tie the hat to the queen's head,
     the sword and the dragon's head. Tap the middle of beat 1's tip square three times, on one spot.
   - Right: a large tip, as at 1366×700. That's how a square is made large.
   - Seen: a small tip and a medium shrug. After the first tap the squares are 44 px lower. It's the
     same at 820×1180, at 390×800 when scrolled just far enough to show the squares, and with a
     mouse at 1200×900. In those windows, three presses of "Add a beat" on one spot add one beat.
   - Scenes can do it too, by less. In scene 8 at 390×800, with "Check my strings" off, the tap that
     completes the act moved the squares 20 px. The next, 3 px above the middle, changed the shrug.

2. **A click that slips 5 px on a peg counts twice, and can tie a string that nobody chose.**
   - Input: scene 1 at 1366×700, with a mouse. Click the hat's button. Press the ring on the queen's
     hand, move 5 px to the right, which is still on its button, and let go. Click the right elbow.
   - Right: one new string, from the hat to her hand, and another begun at the elbow. That's what
     happens with a slip of 4 px.
   - Seen: two new strings. The slip ties the first and begins another at her hand, so the elbow is
     tied to her hand too.
   - Such a click on the first peg, or on an eyelet, is lost. In scene 3, click the knee, click
     eyelet 4 (×3) with a slip of 6 px, and click the tail. The string goes through a ×1 eyelet.

3. **While the moon is at 3, a string that's put down at the middle eyelet is tied to the moon.**
   - Input: scene 7. Tie the hat through eyelet 2 to the moon, and give beat 1 a small tip, as line
     1 wants. Drag from the left elbow to the very middle of eyelet 5, and let go.
   - Right: the string waits at the eyelet for its ring, as it does while the moon is down, and as
     the test "a string can be put down at its eyelet" says. The pointer never reached the moon.
   - Seen: the elbow is tied to the moon. The same happens at eyelet 3 of scene 4 and eyelet 6 of
     scene 8, with a mouse at 1366×700 and a finger at 390×800.

### For the owner to decide

- **A drag takes the last eyelet that it grazes, even after one was chosen.** In scene 8, drag in
  straight lines from the left elbow to eyelet 10 (×1), and on to the queen's head. The string goes
  through 9 (×2). Pressing eyelet 2 (×3) and then dragging from the hat straight to a ring lost that
  eyelet for all eight limbs. Should an eyelet that was pressed, or turned at, be kept?
- **A show that runs out of beats has no "See what went wrong".** Win scene 2, remove beat 3, and
  perform. The review says "2 of 3 played", and doesn't say that a beat is missing.
- **A string's open menu outlasts Undo and Back,** and is then the menu of whichever string has that
  place in the list, even in another scene.
- **Holding P starts and stops the show over and over.** Holding Enter on the scissors cuts just one.
- **The page scrolls sideways in windows that are 320 px wide,** by 14 px, and by 9 px in those that
  are 640 wide and under 520 high. README.md promises neither size.
