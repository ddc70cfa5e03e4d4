import widgets/dialog
import widgets/shortcuts

import ../commands

pub view Help(on.close) {
  <dialog.Dialog class="help" aria-label="How to play" on.close={on.close()}>
    <h2 tabindex="-1" autofocus>"How to play"</h2>
    <p>
      "He has four movements, and his puppets have eight limbs. The script says how high each limb should be on each line, from 0 to 3."
    </p>
    <ol>
      <li>
        <strong>"Tie strings. "</strong>
        "Drag from an elbow, a knee or the hat, over an eyelet, to a puppet's ring, or press each in turn. An eyelet that you press, or put the string down at, stays until you choose another or let go of the string. Otherwise a drag takes the eyelet at its corner, or else the last that it crosses. An eyelet takes one string. Its number is on the card above it, and its leverage, such as ×2, is inside it."
      </li>
      <li>
        <strong>"Write gestures. "</strong>
        "A small, medium or large movement pulls its strings 1, 2 or 3 notches. He can make several at once. On a phone, a card above the squares has the heights that the beat wants."
      </li>
      <li>
        <strong>"Set slack and leverage. "</strong>
        "A string does nothing until its slack is taken up, and its eyelet multiplies the rest. So a medium pull, with slack 1, through a ×2 eyelet, lifts a limb to 2."
      </li>
      <li>
        <strong>"Chase the twitches. "</strong>
        "A limb that goes higher than the script wants is traced back in red, to its eyelet and on to the performer. The notes count a beat's twitches, and “Next twitch” steps through them. When several strings pull one limb, the greatest lift decides."
      </li>
      <li>
        <strong>"Keep still between lines. "</strong>
        "A beat is extra if it plays no line and a later beat does. Every limb that it raises is a twitch. If none rises, it's a harmless pause."
      </li>
      <li>
        <strong>"Practice a line. "</strong>
        "Press any line of the script, and the beat that you're on is compared with that line alone. The limbs' names appear over its heights. The ticks stay those of the real show, and practice earns nothing. To leave, press the line again, or “End practice”."
      </li>
      <li>
        <strong>"Check your strings. "</strong>
        "Switch on “Check my strings”, and the prompter marks each line. It's clean if some gesture gives just its pose, twitchy if it can only be played with a twitch, and out of reach if no gesture plays it. For the line that you're practicing, he names any limbs that are in the way, and offers “Write the gesture” if there is one. Help costs no coins."
      </li>
      <li>
        <strong>"Perform. "</strong>
        "Lines count only in order, and once each. There's a coin for playing them all, another for no twitches, and a third for using no more strings than par. Earn a coin in scene 8, and the company takes a curtain call."
      </li>
      <li>
        <strong>"Remix an act. "</strong>
        "“Remix in free play”, under the script, copies your strings and beats there, so that you can write new gestures and dare a friend. It replaces what free play had, and one Undo there brings that back. A string may move to another eyelet of the same leverage. Free play has two ×3 eyelets and three ×2, so an act that uses more can't be remixed. That's true of every act that plays scene 7 or 8 without a twitch, and of none in scenes 1 to 6."
      </li>
    </ol>
    <p>
      "A challenge's par is the number of strings that its sender tied. The eraser doesn't ask first, but Undo brings your act back until you reload."
    </p>
    <shortcuts.Sheet commands={commands.all}/>
    <footer><button class="primary" on.click={on.close()}>"On with the show"</button></footer>
  </dialog.Dialog>
}
