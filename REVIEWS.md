# Reviews

## 2027-01-09, of 122ef27

Two bugs, which both lose stars. Each needs the browser to have refused one save earlier on. I found none in the rules, or in taking a change out.

### Bugs

Both were seen in the built page in Chromium, starting with nothing saved. To "fill the storage", put ever shorter strings under a spare localStorage key until not one more character fits. To "free" it, delete that key.

**1. After one failed save and a win in another tab, a tab never saves stars again, and doesn't say so.**

1. In tab A, fill the storage, and win shift 1 by C A D. It says that the changes couldn't be saved. Dismiss that, and free the storage.
2. In a new tab B, win shift 2 by A E D B C E. Close it.
3. In tab A, win shift 3 by A C E B D E, shift 4 by B A D E F B C, and shift 1 again. Wait 15 seconds, and reload.

- Right: shifts 1 to 4 have three stars each. The browser could save all through steps 2 and 3, and README.md says that each shift's best score is kept, and that the player is told when it can't save.
- Seen: in step 3, tab A shows three stars for shifts 1, 3 and 4, none for shift 2, and no warning, and it does save its games. After the reload, only shift 2 has stars.
- The draft is harmed too. In tab A, with the storage full, copy shift 1 in the editor, and then free the storage. In tab B, copy shift 5. Tab A should now show that one, since every tab shares the draft, but it still shows shift 1's. Its next edit (Hub, Dusty) replaces tab B's draft, and neither tab's Undo brings that back.

**2. A made shift's stars or entry that failed to save once aren't saved by winning or playing it again.**

1. In shift 1, press "Make a shift", "Copy current shift" and "Play".
2. Fill the storage, and win by C A D. Dismiss the warning, and free the storage.
3. Restart, win by C A D again, and reload.

- Right: the entry has three stars, since the second win came when the browser could save. Shift 1 itself keeps its stars after the same steps.
- Seen: My shifts shows three stars and there's no warning, but after the reload it shows none. A second win in 4 changes isn't saved either.
- The whole entry can go the same way. Fill the storage before "Play", and then dismiss the warning and free it. Press C and A, and then "Make a shift" and "Play" again. It's listed, with no new warning. After a reload the page is on shift 1, and My shifts is empty. For a shift that came by a link, only that link brings it back.

### For the owner to decide

I saw each of these. They're deliberate or arguable, so they aren't counted as bugs.

- **A double click takes out two changes,** since the next letter slides under the pointer. In shift 1, press B B C A and double-click the C. The list is B B, the message only says "Took out door A.", and one Undo gives B B A.
- **An Undo can say "Took out".** In shift 1, win by B B C A D, take out change 1 twice, and Undo. A B comes back, but the message stays "Took out door B. The shift is complete."
- **Taking out one change can drop others,** which is README.md's open question. In shift 13, press F C E and take out F. C goes too, with no path drawn, though SPEC.md has a refusal's path drawn. After a reload, Undo can't bring C back.
- **A tab that was left open replaces a newer game.** Open shift 13 in two tabs, make 12 changes in one, and then one in the other. Reloading the first gives the game of one change.
- **The draft has no backup.** "Clear" and "Copy current shift" don't ask first, and a reload then ends Undo.
- **One damaged score costs all 13 shifts their stars,** with no message. I only got this by editing what was saved.
- **A friend's link renames your entry** if it's the same puzzle.
- **A whole link with something after it,** such as a sentence's full stop or bracket, is said to have been cut short.
- **A shift that can be won may be unplayable** because its search gives up, as with `endless` in shifts/samples.tests.

### What I tried

- About 14,000 random steps on 157 random made shifts, in Chromium at 1366 by 768 and 390 by 700, beside a model of my own. They included 2,500 changes taken out, with Undo, Redo, Restart, hints and reloads. The doors, air, dust, crew, list, pars and saved scores always agreed, as did who was named in a refusal.
- Held keys, keys under a dialog, odd titles, altered links, storage that's full or denied, two tabs, the Back button, windows from 320 pixels wide, the largest shift and a game of 10,000 changes.
- Not tried: a killed browser, two wins within a few milliseconds, other browsers, a real phone, and the sounds.

## 2027-01-09, second look, of 78c5059

Two small bugs, both in the layout. I found no new way to lose stars or get a wrong answer. The program hasn't changed since the review above, so I didn't try its two bugs again.

### Bugs

**1. In a window that's narrow, and a little less high than wide, no shift can be picked and words are drawn over each other.** Half of a phone's split screen has that shape.

In Chromium with a touch screen at 360 by 340, start with nothing saved.

1. Try to pick shift 4.
2. Pick it in a taller window, go back to 360 by 340, and tap door C.
3. Tap "Make a shift", "Copy current shift", and then the middle of "Close".

- Right: the shifts can be picked, the refusal can be read, and the editor closes. README.md says that the layout fits windows from 320 pixels wide. At 360 by 361, the row of shifts is 336 pixels wide and "Close" works.
- Seen in step 1: the row of shifts is 6 pixels wide, and each of its buttons is 34, so no number shows. "Next shift" after a win still works. The row is also 6 wide at 375 by 330, and with a mouse at 320 by 256. It's 19 at 390 by 380, and 41 at 412 by 400.
- Seen in step 2: the message is 68 pixels wide. "Door C refused: Ume and Ravi have no suits." is drawn on top of the To do list, and the path's words run off the bottom.
- Seen in step 3: "Choose a free cell…" is drawn on top of "Close" and takes the tap, so the editor stays open.

**2. A title of 30 emoji pushes the controls off an upright phone.**

With a touch screen at 390 by 700, open the link of a made shift whose title is 🌙 30 times.

- Right: the four controls show whole, as README.md says of every shift's start at that size.
- Seen: the title takes four lines, and the bottom 11 pixels of the controls are off the screen. They can still be pressed. Two titles of 30 capitals and spaces fitted.

### For the owner to decide

I saw each of these. None breaks a rule.

- **On an upright phone, what comes of taking a change out is mostly off the screen.** At 390 by 700, the list is too far below the map for both to show. In the ticket's case 5, the dust's whole path is above the window. In case 7, so are the result's stars, and only its "Play again" shows. The message did show in both.
- **Two tabs that win at once lose one score,** with no warning, as README.md allows. That happened in 5 of 6 tries with no gap, in 2 of 6 at 5 milliseconds, and in none of 18 at 20 or more. One player is unlikely to manage it.
- **A killed browser loses recent work,** as README.md allows. Killed after 1 second, it lost the stars, the game and the draft, which README.md doesn't mention. After 10 seconds or 70, it lost nothing.
- **My shifts is slow to fill after each reload.** With ten shifts of nine free doors and five people, the last could be played after 18 seconds.
- **"Make a shift" drops a link that's still being checked,** with no message. The friend's shift isn't listed, and the link is gone from the address. The check took about 2 seconds for a shift like those.
- **A win by Redo isn't scored.** That only matters if the stars have gone since. Win a made shift and Undo, remove its entry in another tab, and Redo. The card says that it can't be done in fewer, and the entry is back with no stars.
- **Typing a door's letter needs a Latin keyboard layout.** On a Russian one, the C key does nothing. Caps Lock does no harm.
- **Five names in a small room overlap on a wide screen.** At 1366 by 768, "Tomás" reads "Tomá".

### What I tried

All of it was on the page that `stet release` builds, in Chromium.

- About 13,000 random steps with the animations on, a quarter of them in the editor. They had double clicks, keys, dialogs, links, reloads and resizes in mid-walk. Nothing panicked, and no numbered shift's stars ever fell.
- Clicks and keys that queue up on a processor slowed 20 times, such as Undo and then a click on the letter that it removed. They were harmless. Two clicks on the list's last letter from one script do panic, but I couldn't get that from real input.
- Whether every control can be reached in 20 sizes of window, in play, after a win and in the editor. I also looked at forced colors.
- Coming back from the browser's back-forward cache after another tab had won shifts and changed the draft. The stars, the draft and My shifts were all up to date.
- The title, typed in its middle, by an input method, with Ctrl+Z, and with half an emoji.
- That tones start for a change, a refusal and a win, and not when muted or when a game is picked up.
- Not tried: other browsers, a real phone, a screen reader, and listening to the sounds.
