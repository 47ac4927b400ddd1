# One Door at a Time

This is a puzzle game in a web page, for anyone who likes to think a few moves ahead. It works by mouse, finger or keyboard, and needs no account or server.

The doors of a moon base are wired in groups called interlocks, so opening one slams its partners. Air, vacuum and dust then spread through whatever is connected, and the crew walk toward their posts. In each of 13 shifts, you get everyone to work in as few door changes as you can, and leave the greenhouse sealed and clean. You can also make shifts of your own, and send them to friends by a link.

## Running it

The page is written in Stet, and needs that and Node 22.15 or later. Start it from this folder:

    stet run --watch

1. Open <http://127.0.0.1:8080>, which shows shift 1, "First Light".
2. Press doors C, A and D, or type those letters. Nadia and Tomás walk to their posts, and you win with three stars.
3. Open this link to a made shift called "Tiny", which A, C and B will win:

   <http://127.0.0.1:8080/#shift=VGlueQ.UQAASEQAS4gAR1UA.AAAEAQAEAQAF.S1EAR1EA.end>

`stet test` runs the tests, which need Chromium. `stet prove` checks the proofs, and `stet release` writes the site to site/dist.

## What's proved, in short

The rules of a door change are proved for every base. No interlock ever has two doors open, dust reaches exactly the connected rooms, and a change is refused exactly when it would expose someone who has no suit. It's also proved that a way found by the search is a shortest one, that a made shift which can be played can be won in its par, and that a link's text gives back the shift that it was written from.

All that the page draws, says and sounds is only tested. So are the editor, the pars of the 13 shifts, and whether anything really gets saved. [The checks](#the-checks) has the full account.

## The rules

SPEC.md gives the rules on interlocks, dust and refusals. The rest are the owner's later rulings, and decisions where those are silent.

### Doors, air and crew

- No interlock ever has two doors open. A door may be on any of the three interlocks, or on none.
- Opening or shutting a door costs one change, and nothing else costs any. The slams happen before anything spreads.
- Dust reaches exactly the rooms that open doors connect to a dusty one. The outdoors is dusty.
- Connected rooms share their air. A breach or the outdoors empties them all. Otherwise an air plant fills them all, and without one, a single empty room drains the rest.
- A change that would leave someone in vacuum without a suit is refused. Everyone who would be exposed is named and ringed, in the order of the To do list.
- A refusal draws a shortest path to the first of those people. It starts at a breach or the outdoors if one is connected, and otherwise at an empty room. While it shows, the refused door's wires don't.
- After a change, each person takes a shortest way to the room that's the fewest doors from their post on the floor plan, of those that they can reach. So they may go just part of the way, as an airlock needs. Walking through a suit room puts on a suit.
- If two rooms are as near to the post, the shorter walk wins, and then the earlier room. If two ways to one room are as short, the one that turns into the earlier room where they part wins. Rooms are in reading order on the wide map, even when it's turned.

### Winning and stars

- A shift is won when everyone's at their post and the greenhouse's doors are shut. They only have to be shut at the end.
- A change that lets dust or vacuum into the greenhouse is allowed, but loses the shift until it's undone. If both get in, the vacuum is blamed.
- Par is the fewest changes possible, and earns three stars. Up to two more earns two, any other win earns one, and a loss earns none.
- Every win is scored, even one that comes of Undo, Redo or taking a change out. Each shift keeps its best score, so none of those ever costs stars.
- A saved score that's under par, or isn't a whole number, counts as none and harms no other. The next win replaces it. So raising a shift's par under its old title would take stars away.

### Controls

- You press a door or type its letter. Pointing at one, or tabbing to it, shows what it's wired to.
- Z undoes, Y redoes, R restarts and T gives a hint. Ctrl+Z and Ctrl+Shift+Z work too. Undo goes back up to 1,000 steps.
- A search, for a hint or a par, gives up once it has tried every door from 20,000 positions. It then says so, and never that there's no way.

### Taking a change out

- "Your changes", below Interlocks, always matches the game that's shown. It has the letters of the last 20 changes that stand, oldest first. Each is a button that's labeled with its place in the whole game, such as "Take out change 2, door B".
- Pressing one takes that change out, even once the shift is won or lost, and presses the other doors again in order from the start. The map goes straight to the result, with no walks, and the message includes "Took out door B."
- A press that's now refused is left out, and the later ones go on. Its path is only drawn if no change was made after it, since otherwise it wouldn't be true of the map.
- If the shift is won or lost part of the way through, the rest are left out. That ending is shown like any other, even if the last result card was put away.
- The message names each door that was left out, and everyone who would have been exposed.
- It's one step, and leaves nothing to redo. Straight after it, one Undo brings back exactly the game that there was.
- A key that's held down takes out one change. The focus stays in the list, unless a win's "Next shift" takes it.

### Coming back

- A reload keeps the stars and returns to the shift that was last picked, even from the editor or after coming by a link. If that one's entry is gone or damaged, it returns to shift 1.
- Each shift keeps its game, however long. After a reload or a visit to another shift, its doors, air, dust, crew and count are as they were left, and no walks or sounds are replayed. If any changes stand, the message says that the game was picked up.
- Undo then steps back through the changes that stand. There's nothing to redo, and whatever was taken out or came before a Restart is gone.
- A lost game comes back lost, with its reason and path, and can be undone.
- A kept game that ends in a win, can't be read or breaks the rules gives a fresh start. It earns nothing more, and the shift keeps its stars.
- A tab never wipes another shift's game or entry, or changes the game that another tab is showing. If two play the same shift, the one that last changed its game is kept. A change, taking one out, an Undo, a Redo and a Restart count for that, but a visit, a hint and a refusal don't.

### When the browser can't save

- The player is told, and play goes on. Each win that goes unsaved is warned of, even if the last warning was dismissed.
- The tab holds what it couldn't save until it's reloaded. A game, a draft or an entry gives way if another tab saves a later one, but stars don't. The tab goes on showing the stars and the draft that other tabs save.
- Whatever failed before, a win is saved if the browser can save. A win in one of the 13 also saves the tab's unsaved stars for the others.
- Playing a made shift, or changing its game, saves its entry with the best score that the tab has for it. Removing an entry in any tab takes its unsaved stars too.

### Making a shift

"Make a shift" opens the one draft, which every tab shares and a reload keeps. It can be cleared, or replaced by a copy of the current shift's start. Undo takes back any edit, those two included, until the page is reloaded or another tab edits the draft. A burst of typing is one edit.

On its map, you choose a free cell to put a room there, a room to resize it or add people, or a + between two rooms for a door. By keyboard, the arrows or Tab move, Enter chooses, Escape goes back to the map, and Z and Y undo and redo. This map is never turned.

- A title has 1 to 30 characters, counted as code points. One that's all spaces counts as none.
- Rooms are rectangles on a grid 4 wide and 3 high, and each appears once at most. A room may start dusty, empty or both. A breach is always empty, and the outdoors is both.
- There are up to 9 doors, which are lettered in reading order and start open or shut. Each is between neighboring cells, and two rooms have one at most.
- There are one to five people, in the order that they were added, which moving them doesn't change. Each has a starting room, and may have a suit.
- Removing a room removes its doors and people. Shrinking one removes the doors of the cells that it gives up.

After each edit, the editor says what's wrong, and marks it on the map where it can. That may be no title or too long a one, no greenhouse or crew, a missing post, two open doors on one interlock, someone in vacuum without a suit, air or dust about to move, or a shift that's already lost. It says "already won" only when nothing else is wrong with the puzzle. If nothing is wrong, it gives the par, or says that the shift can't be won.

### Made shifts and links

- A draft or an entry can't be played or shared, and shows no stars, until its par is known. A par is never saved or sent, and is worked out again on each visit.
- Whatever a link or saved data holds, a shift that can be played starts legally, can be won, and shows its true par.
- A made shift plays like the 13. Nobody walks until the first change, which is also when someone who starts in the suit room gets a suit. Its result has no "Next shift", and its stars aren't in the total.
- "My shifts" has an entry for each that was played here or opened by link, in order of title, with its stars.
- Stars and a kept game belong to the puzzle, and no shift shows or harms another's. A new title keeps them and renames the entry. Any other difference makes another shift, even the crew's order or where the base is on the grid.
- Removing an entry asks first, and deletes its stars and its game. If it's the shift in hand, the page goes to shift 1. Another tab that's playing it goes on, and lists it again at its next change.
- A damaged entry says so, can't be played, can be removed, and harms no other.
- "Share" shows a link, and copies it if the browser allows. Opening it plays exactly that shift, and leaves the draft alone.
- A link that's cut short or unreadable, or whose shift fails the check, gets a message that says why, and changes nothing that's saved.
- A whole link opens even if it's followed by any run of `.` `,` `;` `:` `!` `?` `)` `]`. With anything else after it, it "can't be read as a shift".

### The layout

The top of site/styles/layout.css has each layout's name and sizes.

- In any window from 320 by 256, by finger or mouse, every shift can be picked, every control pressed and the whole message read. That holds in play, after a win and in the editor, and may take scrolling up and down.
- Outside the map, no words are drawn over other words or a button. A dialog, a tip or a warning does cover what's behind it until it goes.
- An upright phone or tablet has one column, with the result card over the map. The editor only keeps its map and its verdict in sight in such a window, and only if it's over 480 pixels high.
- Any other window under 560 wide has one column too, but its map isn't turned and the card is just below it. Everywhere else, the card is beside the map and covers no room.
- The card can be put away without leaving the shift. On a phone on its side, that's the way to "Your changes" after a win.
- On a phone on its side (844 by 390), the whole map, the message and the four controls show together.
- On an upright phone (390 by 700), by finger or mouse, the four controls show whole at every shift's start, unless its title is as wide as 30 emoji. The crew's names are at least 9 pixels high, and clear of the furniture and of each other.
- To make room for those names, a phone's map, either way up, has less furniture and spreads people out. It has no names in a room that's too crowded for them, such as a small one with three people.

## Known limits

- A title of 30 emoji pushes the controls 11 pixels off the screen at 390 by 700.
- A double click in "Your changes" takes out two changes. At 390 by 700, the map is mostly off the screen while that list is used.
- An Undo back to a finished game repeats that game's message, which may be "Took out…".
- "Make a shift" drops a link that's still being checked.
- Five names in a small room overlap on a wide screen, and a long message may move the map.
- Typing a door's letter needs a Latin keyboard layout.
- A browser that's killed may lose the last minute's games and stars, and the draft's last edits too.
- If two tabs win within a few milliseconds, one's score may not be saved.
- A very long game is slow, since it's played again from its start. With 10,000 changes, picking it up took 0.3 seconds and taking one out took under 0.2. With 50,000, those took 8 and 0.6.
- A large made shift is slow to check. That took under a second for a copy of shift 12, 3 seconds for nine free doors and five people, and 4.5 to give up.
- Stet's pages are experimental, and this one has only been tried in Chromium. Nobody has listened to its sounds.

## The checks

### What's proved

These hold for every base and every run of changes. The claims are in site/src/rules/ and events.stet.

- No interlock has two doors open. A change moves the chosen door, slams its open partners if it opens, and moves no other.
- After a change, the dusty rooms and the rooms with air are exactly those that the rules give.
- Nobody without a suit is ever in vacuum, or walks through it. Someone who starts without one only gets it in a suit room.
- A change is refused exactly when someone without a suit would lose their air, so shutting a door never is. A refusal lists exactly those people, once each and in the crew's order. It has a shortest path from the real cause to the first of them, and never blames an empty room that an air plant would have filled.
- People only move through open doors. After each change, they get to their post if open doors lead there, and they never leave it. Otherwise they wait just where the rules say, ties included, and never further from the post than they were.
- A shift counts as won or lost exactly as the rules say, and then takes no more changes. A loss names the greenhouse, and what really got into it.
- When air, vacuum or dust gets into a room, its path is a shortest one from the cause.
- A shift may start exactly when no interlock has two doors open, nobody is in vacuum without a suit, and no air or dust is about to move. The outdoors starts dusty.
- When the search behind the hints and the pars gives a way, that way wins and no shorter one does. When it says that there's none, there's none.
- Working out where a door change leads always ends, and never panics.

These hold for made shifts, whatever a link or saved data holds. The claims are in made/ and pick.stet.

- One that can be played starts by the rules, can be won in its par, and can't be won in fewer.
- A design never passes the check if a fault was found in it. Otherwise it passes once its search finds a way. Finding the faults is only tested. The check only says that a shift can't be won if that's true.
- Reading the text of a link gives exactly the title and the puzzle that it was written from, even with punctuation after it. A link that's cut off anywhere never opens, and a whole one is never called cut short.
- No two puzzles have the same name to be saved under, and none has a numbered shift's.
- A puzzle never has more than 9 doors or 5 people, or a room that's off the grid, appears twice or shares a cell. Its other limits are only tested.

These hold for any shift, whatever is pressed. The claims are in session.stet and rules/game.stet.

- The count is always that of a real run of changes from the shift's start to the position in hand. A change that's made costs one. A refused one leaves the game and its history as they were.
- Straight after a change, a Restart or taking a change out, there's nothing to redo, and one Undo brings back exactly the game that there was. Undo and Redo each reverse the other. That the older steps are kept is only tested.
- Taking a change out gives exactly the game that pressing the other doors from the start would. It always lowers the count, and never touches an earlier change. If the rules allow all the later ones, none is left out.
- Its report has the door that was taken out, and how many changes were left out. If it has a refusal to draw, that's just what pressing the door would now give. Which doors and people it names is only tested.
- Picking a game up from its list of doors gives exactly the game that they lead to, if the rules allow every change and it doesn't end in a win. Undo then takes back the last change. Any other list gives the shift's start, with nothing to undo. Either way, there's nothing to redo.

These hold for scores and saving. The claims are in scores.stet, progress.stet, kept_games.stet, rules/stars.stet and app.stet.

- Only a won game is scored, and a game is only scored or kept as a game of its own shift.
- A score's stars follow the rules, and a saved score counts exactly when it's at least par.
- Adding a win to a set of scores keeps the better of it and an old score that counts, and leaves the other shifts' alone. Joining a tab's unsaved wins to the 13 shifts' saved scores loses none that counts, from either. For a made shift's entry, only choosing the better of two scores is proved.
- The page only writes to storage to save scores, games, the last shift, the sound setting, the draft and My shifts. It only does so through saving.stet, or unsaved.stet's second try.
- An entry and its game are only removed after a question was answered yes. That it's the entry that was asked about is only tested.

### Where the proofs stop

- **Nothing proves that stars, games, entries or the draft get saved, or come back.** What's proved about saving also rests on Stet's experimental model of a page.
- The proofs begin once a floor plan or a design has been turned into a base. That the base has the rooms, wiring and crew that were drawn is only tested, and so are the editor's edits.
- Nothing proves what's drawn or said, or that the page uses the proved parts rightly. For example, it's only tested that a letter takes out its own change, that a hint is for the position in hand, that a score is judged by its own shift's par, and that a link gets into and out of the address unharmed.
- Apart from a door change, nothing is proved to finish without a panic. That includes a search, and setting up a shift's start.

### What's checked as it runs

A shift that starts by breaking a rule is a panic. So is a floor plan with an unknown room or a door to nowhere, a door number that's out of range, or a search from a shift that's over.

Saved scores that can't be read at all give a fresh start, and the next win sets their text aside under "scores.unread". An unreadable draft, sound setting or last shift is set aside likewise when it's next saved. Scores that can be read are believed if they're at least par, even if someone has edited them.

### What's only tested

- **Each of the 13** is read from its floor plan and starts legally. The proved solver finds its par, a written solution meets it, and a plain model of the rules agrees by a search of its own. That model also checks the solver on up to 300 positions from each shift, and plays random bases beside the real rules.
- **Three shifts are played at random** through the page, with Undo, Redo, Restart, changes taken out, hints, reloads and visits to each other. After each step, the doors, air, dust, crew, count, list of changes and saved scores are compared with the model's.
- **Scores, games and entries** are saved and read back with several tabs, full storage and damaged text, including JSON of every kind in place of a score. Links and saved data in today's formats are pinned.
- **Three tabs are used at random** while the storage fills and is freed. After each step, their stars, entries, drafts and warnings are compared with a model's.
- **Every refusal and loss** that the 13 can have is drawn, on a wide screen and an upright phone. Its line has to go through the middle of each door and end on the first person or in the greenhouse. Everyone who's exposed has to be ringed and named.
- **The layout's rules** are measured in every shift, with the longest messages, a full list of changes, the largest made shift and names in nine shapes of room. Another test measures 55 sizes of window, by finger and by mouse, for panels that overlap or are squeezed away.
- **A random puzzle** has no fault exactly when the rules accept a start that's worked out separately and is still to play, and the model agrees on its par. Which fault is named, its words and its marks have examples.
- **A link** that's cut anywhere is called cut short and saves nothing, and one with anything but punctuation after it is unreadable. A search gives up at just 20,000 positions.
- **The editor and "Your changes"** are used by mouse, finger and keyboard. Other tests read back the rest of what the page draws, says and sounds, and one plays the whole campaign.

## The code

| In site/src/ | What it has |
|-|-|
| rules/ | The rules and the solver, with nothing about the page. Start at station.stet. The lemmas are in rules/proofs/ |
| shifts/ | The 13 puzzles, whose floor plans are drawn in text. A new one goes in campaign.stet, and its solution in campaign.tests |
| made/ | A made shift as a plain value: its limits, edits, faults, check and link |
| editor/ | The draft, and the editor's views |
| pick.stet, lobby.stet, checker.stet | Which shift is played, the ways into one, and the searches for pars |
| session.stet, play.stet, keys.stet, motion.stet | The game in hand and its history, the handlers, and the animation |
| events.stet, story.stet, cues.stet | What an event shows, which `Event.aftermath` decides, and its words and sounds |
| scores.stet, progress.stet, my_shifts.stet, kept_games.stet, last_played.stet | What's saved |
| saving.stet, unsaved.stet, salvage.stet | How it's saved, what's held when the browser refuses, and reading a damaged score |
| map/, panels/, screen.stet | The views, and the window's shape. Their styles are in site/styles/ |
| helpers.tests | The steps and readings that the page tests share |

### Names for doors, rooms and people

Each has three types, because the parts of the program need to know different things about it.

| Type | Defined in | What it is |
|-|-|-|
| `Door` | rules/doors.stet | A door as the rules see it: the two rooms that it joins, and its interlocks |
| `Doorway` | shifts/plan.stet | Where a door is on a floor plan, with its letter |
| `Gate` | made/puzzle.stet | A door as the editor sets it: its gap, its wiring, and whether it starts open |
| `Place` | shifts/places.stet | A kind of room, such as the Galley. The rules only see its `Role` |
| `Room` | shifts/plan.stet | A `Place` on a floor plan, with the cells that it covers |
| `Site` | made/puzzle.stet | A `Room` as the editor sets it, with whether it starts dusty or empty |
| `Person` | shifts/places.stet | One of the nine characters, with a name and a post |
| `Hand` | shifts/shift.stet | A `Person` on a shift, with the place and any suit that they start in |
| `Member` | rules/crew.stet | Someone as the rules see them: their room now, their post, and whether they have a suit |

A shift's lists are in the same order in each part, so one number stands for the same door, room or person everywhere.

### Stet's parts

The page uses Stet's look, icons, dialog, tooltips, shortcuts and undo. It leaves out four parts that might have fitted. extra/zoomable zooms on a double click, which is also how a door is opened and shut again, so the map is turned to fit a phone instead. Toasts go away by themselves, and a refusal's words should stay for as long as its path is drawn. My shifts and "Your changes" are short lists with no columns, so neither is an extra/data_table. The editor shows its few rooms, people and interlocks all at once, where a combobox would bring up a phone's keyboard.
