# One Door at a Time

A puzzle in a web page, drawn in HTML and SVG. The doors of a moon base are wired in interlocks, so opening one slams its partners, and air, vacuum and dust then spread through whatever is connected. In each of 13 shifts, get the crew to their posts in as few door changes as you can, and leave the greenhouse sealed and clean.

Press a door, or type its letter. Point at one to see what it's wired to. Z undoes, Y redoes, R restarts and T gives a hint, and all of those are free. The browser remembers your stars and which shift you're on, but not a half-played game.

    stet run --watch    # serves it at http://127.0.0.1:8080
    stet test
    stet prove
    stet release        # writes the site to site/dist

It's written in Stet, whose pages are experimental. It has only been tried in Chromium. The tests need that, and Node 22.15 or later.

## The rules

SPEC.md gives the first three. The rest are decisions where it's silent.

- No interlock ever has two doors open. A door may be on two interlocks, or on none.
- Dust reaches exactly the rooms that open doors connect to a dusty one. The outdoors is dusty.
- A change that would leave someone in vacuum without a suit is refused, and the path is drawn. It costs nothing.
- Opening or shutting a door costs one change. The slams are free, and happen before anything spreads.
- Connected rooms share their air. A breach or the outdoors empties them all. Otherwise an air plant fills them all, and without one, a single empty room drains the rest.
- Each person walks to the room that's the fewest doors from their post on the floor plan, of those that they can reach, by a shortest way. So "toward their posts" includes part of the way, without which nobody could get through an airlock. Walking through a suit room puts on a suit.
- If two rooms are as near to the post, the shorter walk wins, and if the walks are as long, the earlier room. Where two ways to one room are as short, it's the one that turns into the earlier room where they part. Rooms are in reading order on the wide map, and keep that order when it's turned.
- A change that lets dust or vacuum into the greenhouse is allowed, but loses the shift until it's undone. A shift is won when everyone's at their post and the greenhouse's doors are shut.
- Par is the fewest changes possible, and earns three stars. Up to two more earns two, and any other win earns one.

## What's proved

These hold for every base and every run of changes. The claims are in site/src/rules/.

- No interlock has two doors open. A change moves the chosen door, slams its open partners if it opens, and moves no other.
- After a change, the dusty rooms are exactly those that a route of open doors joins to one that was dusty. The air follows its rule as exactly.
- Nobody without a suit is ever in vacuum, or walks through it. A suit only comes from a suit room.
- A change is refused exactly when someone without a suit would lose their air, so shutting a door never is. A refusal names such a person, and a route to them from a room in vacuum, through the doors as they would have been.
- People only move through open doors. They get to their post whenever open doors lead there, and never leave it.
- A shift counts as won or lost exactly as described above, and then takes no more changes. A change that's made costs one, and a refused one leaves the game as it was.

The proofs are about calls that return. They don't show that the search through the doors ends.

## What's only tested

- Where someone waits when they can't get all the way, and that routes are the shortest. Random bases are played beside a plain model of the rules, and there are examples.
- Reading the floor plans, and that every shift starts legally.
- Each par, by a written solution and by a search that finds none shorter. The hints use that same search.
- All that the page draws and says, including the refusal's path, and Undo, the stars, saving, the keys and the phone's layout. Page tests read these back, and one plays the whole campaign.
- Which sounds play, and when. Nobody has listened to them.

## The code

| In site/src/ | What it has |
|-|-|
| rules/ | The rules and the solver, with nothing about the page. station.stet is the place to start |
| shifts/ | The puzzles, whose floor plans are drawn in text. A new one goes in campaign.stet, and its solution in campaign.tests |
| play.stet, motion.stet, progress.stet | The game in hand, its animation, and what's saved |
| events.stet, story.stet, cues.stet | What a change did, as data, in words and in sounds |
| map/, panels/ | The views. Their styles are in site/styles/ |

The page uses Stet's look, icons, dialog, tooltips, shortcuts and undo. It leaves out two parts that might have fitted. extra/zoomable zooms on a double click, which is also how a door is opened and shut again, so the map is turned to fit a phone instead. Toasts go away by themselves, and a refusal's words should stay for as long as its path is drawn.
