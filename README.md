# Stoking the Hill Kiln

A game for one night at a climbing kiln. Every pot inside has been ordered in a certain finish, and
you have a small pile of sticks to throw through the side ports. Each burns where it stops, and sends
heat and ash uphill. At dawn the pots come out, colored by what reached them. There are five nights
to play, and then any number of random loads.

It's a web page written in Stet, with no server. **Stet's pages are experimental.** Running and
testing it needs Node 22.15 or later, and most of the page tests need Chromium.

    stet run        # serves it at http://127.0.0.1:8080
    stet test       # runs the tests
    stet prove      # proves the claims
    stet release    # writes the site to site/dist

## How to play

Point between the shelves, press and hold, and let go as the ring crosses your mark. The gauges show
what the throw would add to each pot, and their frames show what was ordered. Pine is hot, and oak is
ashy. To back out of a throw, let go outside the picture. **Steady hand** takes away the timing.

By keyboard, the arrows aim, A and D change the port, Space throws, Escape backs out, and W changes
the wood. On a phone that's held upright, the kiln climbs up the screen.

## The rules that it keeps

1. Each pot's finish is decided only by its own recorded heat and ash.
2. Every stick that's thrown burns once, wherever it landed.
3. A pot that has been chipped or overheated stays that way for the rest of the firing.

Where the brief is silent, these were decided:

- A stick that falls in the yard burns there, and reaches no pot.
- You may stop early. Sticks that were never thrown stay on the pile, and one in the air still burns.
- A stick chips a pot that it hits in flight, and not one that it slides into. A chip halves the
  pot's price, and doesn't change its finish.
- A heat of 100 overheats a pot, which slumps and is worth nothing.
- The browser keeps each night's best stars, and the settings. A reload loses a firing in progress.

## What's proved

These hold for any load, any woodpile and any run of throws.

- **The finish.** Two pots with the same heat and ash get the same finish, which is the one whose
  ranges they're in on the chart in How to play. A pot's heat and ash are the sum of what each burnt
  stick sent to it, counted once, and nothing else.
- **The sticks.** Each is on the pile, in the air or burnt, and none is lost or gained. A throw is
  refused only if that wood has run out, or another stick is in the air. A stick that lands is burnt
  there, and stays burnt. The kiln is never opened with a stick in the air.
- **The damage.** Nothing that can be done to a firing mends a chipped or overheated pot, and a stick
  chips just the pots that its flight says it hit.
- **The draft.** Nothing travels downhill or comes in from the yard, and a place that's found to be
  sheltered gets half the heat and no ash.
- **The score.** A night earns three stars just when every pot is as ordered and none is chipped. An
  order that counts as lost can't be filled by more heat or ash.

## What's only tested

- A stick's flight, which decides where it stops and which pots it hits, and that it lands on time.
- How much heat and ash a stick sends to each place, and which places are sheltered.
- The prices short of a perfect pot, and the first two stars.
- That every order can be filled. This is tried for each of the five nights, and for twelve random loads.
- All that the page shows and handles: the figures, the drawings, the pointer, the keys and what's saved.
  The tests check which sounds a throw calls for, but nobody has listened to them.

## The code

It's all in site/src. `rules/` has the game itself, with no vars or views, and firing.stet there
keeps the three rules. `picture/` draws on the canvas, `sound/` makes the noises, `views/` has the
rest of the page, and game.stet holds the state.

Of Stet's own parts, it uses the starter's look, icons, and the dialog, shortcuts and tooltips
widgets. Three that might have fitted were left:

- extra/data_table, since the orders and the results are pictures in a row, with nothing to sort.
- Tabs, since a night is chosen in a dialog, and the arrow keys are for aiming.
- Toasts, since what a throw did is said in one line beside the kiln, where the player is looking.
