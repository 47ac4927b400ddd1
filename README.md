# One Door at a Time

A puzzle in a web page, drawn in HTML and SVG. The doors of a moon base are wired in interlocks, so opening one slams its partners, and air, vacuum and dust then spread through whatever is connected. In each of 13 shifts, get the crew to their posts in as few door changes as you can, and leave the greenhouse sealed and clean.

Press a door, or type its letter. Point at one, or tab to it, to see what it's wired to. Z undoes, Y redoes, R restarts and T gives a hint, and all of those are free. Undo goes back up to 1,000 steps. Press a letter in "Your changes" to take just that change out. The browser remembers your stars, which shift you're on, and each shift's half-played game. You can also make shifts of your own, and send them to friends by a link, with no server.

    stet run --watch    # serves it at http://127.0.0.1:8080
    stet test
    stet prove
    stet release        # writes the site to site/dist

It's written in Stet, whose pages are experimental. The tests need Chromium, and Node 22.15 or later.

## The rules

SPEC.md gives the first three. The rest are the owner's later rulings, and decisions where those are silent.

- No interlock ever has two doors open. A door may be on two interlocks, or on none.
- Dust reaches exactly the rooms that open doors connect to a dusty one. The outdoors is dusty.
- A change that would leave someone in vacuum without a suit is refused, and the path is drawn. It costs nothing. Everyone who would be exposed is named and ringed, in the order of the To do list. The path goes to the first of them, and is a shortest one from a breach or the outdoors if one is connected, and otherwise from an empty room. While it shows, the refused door's wires don't.
- Opening or shutting a door costs one change. The slams are free, and happen before anything spreads.
- Connected rooms share their air. A breach or the outdoors empties them all. Otherwise an air plant fills them all, and without one, a single empty room drains the rest.
- Each person walks to the room that's the fewest doors from their post on the floor plan, of those that they can reach, by a shortest way. So "toward their posts" includes part of the way, without which nobody could get through an airlock. Walking through a suit room puts on a suit.
- If two rooms are as near to the post, the shorter walk wins, and if the walks are as long, the earlier room. Where two ways to one room are as short, it's the one that turns into the earlier room where they part. Rooms are in reading order on the wide map, and keep that order when it's turned.
- A change that lets dust or vacuum into the greenhouse is allowed, but loses the shift until it's undone. If both get in, the vacuum is blamed. A shift is won when everyone's at their post and the greenhouse's doors are shut. They only have to be shut at the end.
- Par is the fewest changes possible, and earns three stars. Up to two more earns two, and any other win earns one. A loss earns none, and each shift's best score is the one that's kept.
- A saved score that's under its shift's par counts as no score, and the next win replaces it. So raising a shift's par under its old title would take stars away.
- A saved score that isn't a whole number counts as no score too, in the 13 or in a made shift's entry, and harms no other.

### Taking a change out

- "Your changes", below Interlocks, always matches the game that's shown. It has the letter of each change that stands, oldest first, and shows the last 20 at most. Each is a button that's labeled with its place in the whole game, such as "Take out change 2, door B".
- Pressing one takes that change out, and presses the other doors again from the shift's start, in the same order. It's free, and works once the shift is won or lost. The map goes straight to the result, with no walks, and the message includes "Took out door B."
- Those presses follow the usual rules. One that's now refused is left out, and the later ones go on. If the shift is won or lost part of the way through, it ends there, and the rest are left out. The message names each door that was left out, and everyone who would have been exposed.
- A refusal's path is only drawn if no change was made after it, since otherwise it wouldn't be true of the map.
- A win or a loss is shown and scored like any other, even if the last result card was put away. Taking a change out, or undoing that, never costs stars.
- It's one step for Undo and Redo, and leaves nothing to redo. Straight after it, one Undo brings back exactly the game that there was, with any doors that were left out.
- Its result is the game that's kept. So after a reload, Undo steps back through that game's changes.
- A key that's held down takes out one change. The focus stays in the list, unless a win's "Next shift" takes it.
- It plays the whole game again, which took under 0.2 seconds for 10,000 changes, and 0.6 for 50,000.

### Kept games

- Each shift keeps its game. After a reload or a visit to another shift, its doors, air, dust, crew and count are as they were left, and no walks or sounds are replayed. If any changes stand, the message says that the game was picked up.
- Undo then steps back through the changes that led there, up to its limit. There's nothing to redo, and what came before a Restart is gone.
- A lost game comes back lost, with its reason and path, and can be undone. A won game comes back at its start, and keeps its stars.
- A kept game that can't be read, that the rules couldn't have produced or that ends in a win gives a fresh start of that shift, and earns nothing.
- A tab never wipes another shift's game, or changes the game that another tab is showing. If two play the same shift, the one that last changed its game is kept. A change, taking one out, an Undo, a Redo and a Restart count for that. A visit, a hint and a refusal don't.
- A game has no limit on its length, and picking it up plays it again. That took about 0.3 seconds for 10,000 changes, and 8 for 50,000.

### When the browser can't save

- The player is told, and play goes on. Each win that goes unsaved is warned of, even if the last warning was dismissed.
- The tab keeps the stars that it couldn't save until it's reloaded, whatever other tabs save. It keeps a game, a draft or an entry until then too, or until another tab saves a later one.
- It goes on showing the stars and the draft that other tabs save.
- Whatever failed before, a win is saved if the browser can save. So is one that Undo or Redo brings back. A win in one of the 13 also saves the tab's unsaved stars for the others.
- Playing a made shift, or changing its game, saves its entry with the best score that the tab has for it. Removing an entry in any tab takes its unsaved stars too.

### Making a shift

- "Make a shift" opens the draft. There's one, which every tab shares and a reload keeps. It can be cleared, or replaced by a copy of the current shift's start. Undo takes back any edit, those two included, until the page is reloaded or another tab edits the draft. A burst of typing is one edit.
- On its map, choose a free cell to put a room there, a room to resize it or add people, or a + between two rooms for a door. By keyboard, the arrows or Tab move, Enter chooses, Escape goes back to the map, and Z and Y undo and redo. This map is never turned.
- A title has 1 to 30 characters, counted as code points. One that's all spaces counts as none.
- Rooms are rectangles on a grid 4 wide and 3 high, and each appears once at most. A room may start dusty, empty or both. A breach is always empty, and the outdoors is both.
- There are up to 9 doors, each between neighboring cells, and one at most between two rooms. They're lettered in reading order. Each starts open or shut, and is on any of the interlocks: none, one, two or all three.
- There are one to five people, in the order that they were added, each with a starting room, and a suit or not. Moving someone keeps their place in that order.
- Removing a room removes its doors and people. Shrinking one removes the doors of the cells that it gives up.
- After each edit, the editor says what's wrong, and marks it on the map where it can: no title or too long a one, no greenhouse or crew, a missing post, two open doors on one interlock, someone in vacuum without a suit, air or dust about to move, or a shift that's already won or lost. It only says "already won" when nothing else is wrong with the puzzle. If nothing is wrong, it gives the par, or says that the shift can't be won. Only a draft with a par can be played or shared.
- A search, for a par or a hint, gives up once it has tried every door from 20,000 positions. It then says so, and never that there's no way.

### Made shifts and links

- A made shift plays like the 13. Nobody walks until the first change, which is also when someone who starts in the suit room gets a suit. Its result has no "Next shift", and its stars aren't in the total.
- Whatever a link or saved data holds, a shift that can be played starts legally, can be won, and shows its true par. So a par is never saved or sent, and is worked out again on each visit. That took under a second for a copy of shift 12, 3 seconds for nine free doors and five people, and 4.5 to give up. An entry shows its stars, and can be played, once its par is known.
- "My shifts" lists those that were played here or opened by link, by title, with their stars. Stars and a kept game belong to the puzzle. A new title keeps them and renames the entry. Any other difference makes another shift, even the crew's order or where the base is on the grid. No shift shows or harms another's stars or game.
- Removing an entry asks first, and deletes its stars and its game. If it's the shift in hand, the page goes to shift 1. Another tab that's playing it goes on, and lists it again at its next change.
- A damaged entry says so, can't be played, can be removed, and harms no other. Tabs never wipe each other's entries.
- "Share" shows a link, and copies it if the browser allows. Opening it plays exactly that shift, and leaves the draft alone. A link that's cut short or unreadable, or whose shift fails the check, gets a message that says why, and changes nothing that's saved.
- A whole link opens even if it's followed by any run of `.` `,` `;` `:` `!` `?` `)` `]`. With anything else after it, it "can't be read as a shift".
- A reload returns to the shift that was last picked, even from the editor or after coming by a link. If that one's entry is gone or damaged, it's shift 1.

### The layout

- In any window from 320 by 256, by finger or mouse, every shift can be picked, every control pressed and the whole message read, in play, after a win and in the editor. That may take scrolling up and down. Outside the map, no words are drawn over other words or a button, though a dialog, a tip or a warning covers what's behind it until it goes.
- A window under 560 pixels wide has one column, like an upright phone. If it's wider than high, the map isn't turned, and the result card is just below it. The editor only keeps its map and its verdict in sight in an upright window that's over 480 high.
- On a phone on its side (844 by 390), the whole map, the message and the four controls show together.
- At 390 by 700, with a finger or a mouse, the four controls show whole at every shift's start, unless a made shift's title is as wide as 30 emoji.
- On an upright phone (390 by 700), the crew's names are at least 9 pixels high, and clear of the furniture and of each other. To make room, a phone's map, either way up, has less furniture, spreads people out, and has no names in a room that's too crowded for them, such as a small one with three people.
- The result card is beside the map, and covers no room, except on an upright phone or tablet. It can be put away without leaving the shift. On a phone on its side, that's the way to "Your changes" after a win.
- A long message may move the map.

## Known limits

- A title of 30 emoji pushes the controls 11 pixels off the screen at 390 by 700.
- A double click in "Your changes" takes out two changes. At 390 by 700, the map is mostly off the screen while that list is used.
- An Undo back to a finished game repeats that game's message, which may be "Took out…".
- "Make a shift" drops a link that's still being checked.
- Five names in a small room overlap on a wide screen.
- Typing a door's letter needs a Latin keyboard layout.
- A browser that's killed may lose the last minute's games and stars, and the draft's last edits.
- If two tabs win within a few milliseconds, one's score may not be saved.
- The page has only been tried in Chromium.

## What's proved

The rules, for every base and every run of changes. The claims are in site/src/rules/ and events.stet.

- No interlock has two doors open. A change moves the chosen door, slams its open partners if it opens, and moves no other.
- After a change, the dusty rooms are exactly those that open doors join to one that was dusty. The rooms with air are exactly those that the rule above gives.
- Nobody without a suit is ever in vacuum, or walks through it. Someone who starts without one only gets it in a suit room.
- A change is refused exactly when someone without a suit would lose their air, so shutting a door never is. A refusal lists exactly those people, once each and in the crew's order. It has a shortest path from the real cause to the first of them, and never blames an empty room that an air plant would have filled.
- People only move through open doors. After each change, they get to their post if open doors lead there, and they never leave it. Otherwise they wait just where the rules above say, ties included, and never further from the post than they were.
- A shift counts as won or lost exactly as described above, and then takes no more changes. A loss names the greenhouse, and what really got into it.
- When air, vacuum or dust gets into a room, its path is a shortest one from the cause.
- A shift may start exactly when no interlock has two doors open, nobody is in vacuum without a suit, and no air or dust is about to move. The outdoors starts dusty.
- When the search behind the hints and the pars gives a way, that way wins and no shorter one does. When it says that there's none, there's none.
- Working out where a door change leads always ends, and never panics.

Made shifts, whatever a link or saved data holds. The claims are in site/src/made/ and pick.stet.

- One that can be played starts by the rules above, can be won in its par, and can't be won in fewer.
- A design never passes the check if a fault was found in it. Otherwise it passes once its search finds a way. Finding the faults is only tested. The check only says that a shift can't be won if that's true.
- Reading the text of a link gives exactly the title and the puzzle that it was written from, even with that punctuation after it.
- A link that's cut off anywhere never opens. A whole one is never called cut short, whatever follows it.
- No two puzzles have the same name to be saved under, and none has a numbered shift's.
- A puzzle never has more than 9 doors or 5 people, or a room that's off the grid, appears twice or shares a cell. Its other limits are only tested.

Playing any shift, whatever is pressed. The claims are in session.stet and rules/game.stet.

- The count is always that of a real run of changes from the shift's start to the position in hand. A change that's made costs one. A refused one leaves the game and its history as they were.
- Straight after a change, a Restart or taking a change out, there's nothing to redo, and one Undo brings back exactly the game that there was. Undo and Redo each reverse the other. That the older steps are kept is only tested.
- Taking a change out gives exactly the game that pressing the other doors from the start would. It always lowers the count, and never touches an earlier change. If the rules allow all the later ones, none is left out.
- Its report has the door that was taken out, and how many changes were left out. If it has a refusal to draw, that's just what pressing the door would now give. Which doors and people it names as left out or exposed is only tested.
- Picking a game up from its list of doors gives exactly the game that they lead to, if the rules allow every change and it doesn't end in a win. Undo then takes back the last change. Any other list gives the shift's start, with nothing to undo. Either way, there's nothing to redo.

Scores and saving. The claims are in progress.stet, kept_games.stet, rules/stars.stet and app.stet.

- Only a won game is scored, and a game is only scored or kept as a game of its own shift.
- A score's stars follow the rule above, and a saved score counts exactly when it's at least par.
- Adding a win to the 13 shifts' scores keeps the better of it and an old score that counts, and leaves the other shifts' alone. Joining a tab's unsaved wins to the saved scores loses none that counts, from either. For a made shift, only choosing the better of the two is proved.
- The page only writes to storage to save scores, games, the last shift, the sound setting, the draft and My shifts, and only through saving.stet. An entry and its game are only removed after a question was answered yes. That it's the entry that was asked about is only tested.

Where the proofs stop:

- **Nothing proves that stars, games, entries or the draft get saved, or come back.** That's only tested, as is sharing them between tabs. What's proved about saving also rests on Stet's model of a page, which is experimental.
- The proofs begin once a floor plan or a design has been turned into a base. That the base has the rooms, wiring and crew that were drawn is only tested, and so are the editor's edits.
- Nothing proves what's drawn or said, including "Your changes", or that the page uses the proved parts rightly. For example, it's only tested that a letter takes out its own change, that a hint is for the position in hand, that a score is judged by its own shift's par, and that a link gets into and out of the address unharmed.
- Apart from a door change, nothing is proved to finish without a panic. That includes a search, and setting up a shift's start.

## What's checked as it runs

A shift that starts by breaking a rule is a panic, and so is a floor plan with an unknown room or a door to nowhere, a door number that's out of range, or a search from a shift that's over. Saved scores that can't be read at all give a fresh start, and the next win sets their text aside under "scores.unread". Those that can are believed if they're at least par, even if someone has edited them.

## What's only tested

- Reading the floor plans, and that every shift starts legally.
- Each par, and so "it can't be done in fewer". The proved solver finds it, a written solution meets it, and a plain model of the rules, with a search of its own, agrees. The same model checks the solver on up to 300 positions from all over each shift, dead ends included, and plays random bases beside the real rules.
- The handlers. Three shifts are played at random through the page, with Undo, Redo, Restart, changes taken out, hints, reloads and visits to each other, and after each step the doors, air, dust, crew, count, list of changes and saved scores are compared with the model's. Three tabs also save scores in turn, and the scores that are already saved are read back under each shift's title.
- "Your changes", by mouse, finger and keyboard, with the seven cases that it was asked for with. That it costs no stars, and what's said and drawn when doors are left out.
- Saving a game and reading it back, with several tabs, with damaged text, and with storage that's full.
- Reading damaged scores, with JSON of every kind in place of any of them.
- Saving after a failure. Three tabs are used at random while the storage fills and is freed, and after each step their stars, entries, drafts and warnings are compared with a model's.
- The paths that are drawn. Every different refusal and loss that the 13 shifts can have is brought about, on a wide screen and an upright phone. Its line has to go through the middle of each door and end, with its ring, on the first person or in the greenhouse. Everyone else who's exposed has to be ringed and named too.
- The layout's rules, measured in every shift: the controls at 390 by 700, a phone on its side at the start and with the longest message, the names all along a best solution, and the result card. A full list of changes, and three of the longest messages about taking one out, are measured too.
- Windows from 320 by 256. 55 sizes are measured by finger and by mouse, with a long message, after a win and in the editor, for panels that overlap or are squeezed away.
- The faults. On random puzzles, there's none exactly when the rules accept a start that's worked out separately, and it's still to play. The plain model agrees on their pars. Which fault is named, its words and its marks have examples.
- The editor, by mouse, finger and keyboard, with the eight cases that it was asked for with. That a search gives up at just 20,000 positions, for a par and for a hint.
- That a link which is cut anywhere is called cut short and saves nothing, even with punctuation after it. That one with anything else after it is unreadable, and that links and entries in today's format are still read.
- My shifts, with several tabs, damaged entries and full storage.
- A made shift's layout: the largest on a phone either way up, and the names in nine shapes of room, with one to five people.
- All else that the page draws and says, the keys, and that the layout fits windows from 320 pixels wide. Page tests read these back, and one plays the whole campaign.
- Which sounds play, and when. Nobody has listened to them.

## The code

| In site/src/ | What it has |
|-|-|
| rules/ | The rules and the solver, with nothing about the page. station.stet is the place to start, and the lemmas are in rules/proofs/ |
| shifts/ | The puzzles, whose floor plans are drawn in text. A new one goes in campaign.stet, and its solution in campaign.tests |
| made/ | A made shift as a plain value: its limits, edits, faults, check and link |
| editor/ | The draft, and the editor's views |
| pick.stet, lobby.stet, checker.stet | Which shift is played, the ways into one, and the searches for pars |
| session.stet, play.stet, motion.stet | The game in hand and its history, the handlers, and the animation |
| progress.stet, kept_games.stet, my_shifts.stet, saving.stet, salvage.stet | What's saved |
| events.stet, story.stet, cues.stet | What a change did, as data, in words and in sounds |
| map/, panels/ | The views. Their styles are in site/styles/ |

The page uses Stet's look, icons, dialog, tooltips, shortcuts and undo. It leaves out four parts that might have fitted. extra/zoomable zooms on a double click, which is also how a door is opened and shut again, so the map is turned to fit a phone instead. Toasts go away by themselves, and a refusal's words should stay for as long as its path is drawn. My shifts and "Your changes" are short lists with no columns, so neither is an extra/data_table. The editor shows its few rooms, people and interlocks all at once, where a combobox would bring up a phone's keyboard.
