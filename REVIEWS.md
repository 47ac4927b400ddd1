# Reviews

## 2027-01-09, of 122ef27

Two bugs, which both lose stars. Each needs the browser to have refused one save earlier on. I found none in the rules, or in taking a change out.

### Bugs

Both were seen in the built page in Chromium, starting with nothing saved. To "fill the storage", put ever shorter strings under a spare localStorage key until not one more character fits. To "free" it, delete that key.

**1. After one failed save and a win in another tab, a tab never saves stars again, and doesn't say so.**

1. In tab A, fill the storage, and win shift 1 by C A D. It says that the changes couldn't be saved. Dismiss that, and free the storage.
2. In a new tab B, win shift 2 by A E D B C E. Close it.
3. In tab A, win shift 3 by A C E B D E, shift 4 by B A D E F B C, and shift 1 again. Wait 15 seconds, and reload.

- Right: shifts 1 to 4 have three stars each. The browser could save all through steps 2 and 3, and README.md says that each shift's best score is kept, and that the player is told when it can't save.
- Seen: in step 3, tab A shows three stars for shifts 1, 3 and 4, none for shift 2, and no warning, and it does save its games. After the reload, only shift 2 has stars.
- The draft is harmed too. In tab A, with the storage full, copy shift 1 in the editor, and then free the storage. In tab B, copy shift 5. Tab A should now show that one, since every tab shares the draft, but it still shows shift 1's. Its next edit (Hub, Dusty) replaces tab B's draft, and neither tab's Undo brings that back.

**2. A made shift's stars or entry that failed to save once aren't saved by winning or playing it again.**

1. In shift 1, press "Make a shift", "Copy current shift" and "Play".
2. Fill the storage, and win by C A D. Dismiss the warning, and free the storage.
3. Restart, win by C A D again, and reload.

- Right: the entry has three stars, since the second win came when the browser could save. Shift 1 itself keeps its stars after the same steps.
- Seen: My shifts shows three stars and there's no warning, but after the reload it shows none. A second win in 4 changes isn't saved either.
- The whole entry can go the same way. Fill the storage before "Play", and then dismiss the warning and free it. Press C and A, and then "Make a shift" and "Play" again. It's listed, with no new warning. After a reload the page is on shift 1, and My shifts is empty. For a shift that came by a link, only that link brings it back.

### For the owner to decide

I saw each of these. They're deliberate or arguable, so they aren't counted as bugs.

- **A double click takes out two changes,** since the next letter slides under the pointer. In shift 1, press B B C A and double-click the C. The list is B B, the message only says "Took out door A.", and one Undo gives B B A.
- **An Undo can say "Took out".** In shift 1, win by B B C A D, take out change 1 twice, and Undo. A B comes back, but the message stays "Took out door B. The shift is complete."
- **Taking out one change can drop others,** which is README.md's open question. In shift 13, press F C E and take out F. C goes too, with no path drawn, though SPEC.md has a refusal's path drawn. After a reload, Undo can't bring C back.
- **A tab that was left open replaces a newer game.** Open shift 13 in two tabs, make 12 changes in one, and then one in the other. Reloading the first gives the game of one change.
- **The draft has no backup.** "Clear" and "Copy current shift" don't ask first, and a reload then ends Undo.
- **One damaged score costs all 13 shifts their stars,** with no message. I only got this by editing what was saved.
- **A friend's link renames your entry** if it's the same puzzle.
- **A whole link with something after it,** such as a sentence's full stop or bracket, is said to have been cut short.
- **A shift that can be won may be unplayable** because its search gives up, as with `endless` in shifts/samples.tests.

### What I tried

- About 14,000 random steps on 157 random made shifts, in Chromium at 1366 by 768 and 390 by 700, beside a model of my own. They included 2,500 changes taken out, with Undo, Redo, Restart, hints and reloads. The doors, air, dust, crew, list, pars and saved scores always agreed, as did who was named in a refusal.
- Held keys, keys under a dialog, odd titles, altered links, storage that's full or denied, two tabs, the Back button, windows from 320 pixels wide, the largest shift and a game of 10,000 changes.
- Not tried: a killed browser, two wins within a few milliseconds, other browsers, a real phone, and the sounds.
