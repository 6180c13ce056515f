# Stoking the Hill Kiln

A game for one night at a climbing kiln. Every pot inside has been ordered in a certain finish, and
you have a small pile of sticks to throw through the side ports. Each burns where it stops, and sends
heat and ash uphill. At dawn the pots come out, colored by what reached them. There are five nights
to play, and then any number of random loads.

It's a web page written in Stet, with no server. **Stet's pages are experimental.** Running and
testing it needs Node 22.15 or later, and most of the page tests need Chromium. The script in test/ needs
Chromium too, and Python 3.10 or later.

    stet run        # serves it at http://127.0.0.1:8080
    stet test       # runs the tests, and with --scripts the one in test/ too
    stet prove      # proves the claims
    stet release    # writes the site to site/dist

## How to play

Point between the shelves, press and hold, and let go as the ring crosses your mark. The gauges show
what the throw would add to each pot, and their frames show what was ordered. Pine is hot, and oak is
ashy. To back out of a throw, let go outside the picture. **Steady hand** takes away the timing.

By keyboard, the arrows aim, A and D change the port, Space throws, Escape backs out, and W changes
the wood. On a phone that's held upright, the kiln climbs up the screen, and the arrows turn with it:
up aims uphill, down downhill, left further in and right nearer. On one that's held sideways, the
woodpile and the news are beside the kiln. **A, D and W need a keyboard layout that types those letters.**

Until you throw a stick or stop stoking, **Stack the kiln** lets you move the pots of any night or
potluck. Drag them, or choose one with A and D, lift it with Space, carry it with the arrows, and set it
down with Space. Let one go on another, and the two change places. **Put them back** restores the
night's own stack, and **Done** goes back to throwing.

## The rules that it keeps

1. Each pot's finish is decided only by its own recorded heat and ash.
2. Every stick that's thrown burns once, wherever it landed.
3. A pot that has been chipped or overheated stays that way for the rest of the firing.
4. A reload, at any moment, never mends a pot, gives back a stick or burns one twice.
5. The same throws at the same stack give the same pots, coins and stars, with or without reloads
   between them.
6. Every pot stands wholly on a shelf, three at most to each, and at least 10 centimeters clear of the
   others. Stacking never adds or loses a pot, or changes its number, form or order.
7. Once a stick has been thrown, no pot moves for the rest of that firing.
8. A restacked firing never changes a night's own stars.
9. Changing places moves no third pot, and each of the two keeps its number, form and order.
10. Letting go does what the carried pot showed that it would.
11. A click without a drag moves no pot, in any window, however it's scrolled.
12. A stick chips a pot just if it's off the ground when it first touches it.
13. Redrawing the picture changes no pot, stick or star.

Where the brief is silent, these were decided:

- A stick that falls in the yard burns there, and reaches no pot.
- You may stop early. Sticks that were never thrown stay on the pile, and one in the air still burns.
- A stick that slides into a pot doesn't chip it, even if it then drops off the shelf. The ring's red
  warning follows the same rule. A chip halves the pot's price, and doesn't change its finish.
- A heat of 100 overheats a pot, which slumps and is worth nothing.
- A night is scored once the stoking has stopped and the last stick has burnt. One that's abandoned
  earns nothing.
- The page says to wait for dawn once no pot's price can rise. A raw pot's still can, even if its
  order is lost. Until then it asks before it stops, unless the pile is empty.
- A press on the kiln never scrolls the page. So the page gets no shorter after one, until the window
  changes its size, the kiln opens or another night is chosen.
- The second half of a double click on a button throws nothing, even if it lands on the kiln.
- The kiln gets the focus whenever a night begins, and after "Keep stoking" or "Back to the kiln", or
  Escape in their place. The key press that worked the button throws nothing. Closing the list of
  nights without choosing one goes back to its button, and any button that has the focus answers Space.
  Wherever one click on a button gives the kiln the focus, so does a double click.
- Leaving a night while the kiln cools doesn't ask first, since its stars are already saved.
- A stick that touches two pots at once needs no rule, so long as no load stacks them that close.
- No proof need stop a new control from undoing a throw. That's left to tests and review.
- If the browser restarts its graphics, every picture is drawn again as it was, with no reload, as soon as
  the browser hands it back.
- The browser keeps each night's best stars, and the settings, for all of its tabs.

### Stacking

Nothing can be thrown while stacking, and shelves never move. A carried pot shows where it would stand,
or that it would be refused. When it's let go, unless it's on another pot, these apply in order:

1. It's refused if its middle isn't over a shelf, edges included.
2. It's refused if three other pots are on that shelf.
3. It slides in just far enough to stand wholly on the shelf.
4. It's refused if its rim is then under 10 centimeters from another's. The lowest such pot is named.

A refused pot goes back, and the news says why. On the smallest phones, the news may be below the window.

- A click without a drag moves nothing. Escape, a canceled touch, letting go outside the picture, or
  "Done" returns a lifted pot.
- Pot 1 starts out chosen. A and D go round the pots by number, unless one is lifted. The arrows carry
  it 10 centimeters, and turn with the picture. All three buttons give the kiln the focus.
- While stacking, the floor is shaded straight uphill of each large pot, as wide as the pot and for 500
  centimeters from its middle. If a pot's middle is in shade, edges included, its card names the large
  pot that's furthest uphill. That's only a guide, since real shelter depends on where each stick lands.
- In any stack, no pot's gauges cover another's, and they're all inside the picture.
- While stacking or stoking, gauges that would cover the point half way up another pot move down until
  they're clear of that pot, and hang by their string. At a night's own stack, none have to move.
- A load is restacked if any pot is away from its own place. It's fired by the same rules, but there
  may be no way to fill every order, and its advice and its dawn say "Your own stack".
- Its best stars go in a second row in the list of nights, "Your stack", shown once it has a star.
- "Start this night again" and "Fire this load again" keep the stack, and allow more stacking. Nights,
  "Next night" and "New potluck" give the night's own, even if the current night is chosen in Nights.
  Stacking alone never makes the page ask first.

Where the ticket was silent, these were decided:

- A pot is dragged by any part of it, or by its gauges, so one that's hidden behind a jar can still be
  moved. It goes as far as the pointer does. A press chooses it, and is a click until it moves 5 pixels
  in the window. Scrolling isn't a drag.
- Only what lifted a pot can carry it or set it down. It's also returned when the kiln loses the focus,
  or by "Put them back", which doesn't end the stacking. The arrows don't carry it out of the kiln.
- The shade and the cards follow a carried pot. "Behind pot 5" takes the place of "Needs heat".
- Gauges that would cover others move down too. Those that can't stay at their pot's foot without hiding
  another pot give way to all the rest, so that they don't take that pot's foot and look like its own.
- For the point half way up, a pot that has slumped counts at its full height.
- On an upright phone, a crowded stack can leave no room below. Those gauges then hang to one side.

### Changing places

A carried pot is on another if its middle is over a shelf and the two would overlap, before any sliding.
Rims that only touch don't overlap. If it's on several, the one whose middle is nearest is taken, and on
a tie the lowest number.

- When it's let go there, each of the two goes to where the other stood, even on the same shelf or a full
  one. The news says "Pots 1 and 5 changed places.", and the pot that was carried stays chosen.
- While it's held there, the news says "Pot 5 would change places with pot 1." Both are drawn where they'd
  stand, and the shade and the cards follow them. Carrying it further, or returning it, leaves the other
  pot where it was.
- A carried pot and its red cross show in front of other pots' gauges.
- The advice, the stars, "Put them back" and a reload treat it as they do any other move.
- If changing places would break rule 6, neither pot moves, and no other pot that it's on is tried. So a
  pot that's too wide for the other's place is refused, and doesn't slide: "Pot 5 is too wide for pot 1's
  place."
- A carried pot is in front on any shelf, full or not, and in front of the other pots too.

### Reloading

Each tab keeps its own firing. After a reload it shows the same night or potluck, with the same stack,
woodpile and burnt sticks, and each pot's heat, ash and chip.

- A lifted pot is returned, and the stacking ends.
- A stick that was in the air burns once, where it would have landed, and chips what it would have
  chipped. A swing that wasn't let go costs nothing.
- If the stoking had stopped, it stays stopped. The night gets its stars, and that dawn is shown.
- Starting a night, or starting it again, replaces what was kept, even before a stick is thrown.
- A new tab opens on the first night that has no stars in either row. So does one whose kept firing
  can't be read, or couldn't have been stacked or played. Stars and settings are unharmed.
- A firing or a star that was kept before pots could be moved belongs to the night's own stack.
- **A firing that was kept before a change to the rules is played again under the new ones.** So a chip
  from a stick that only slid into its pot is gone after a reload, despite rule 4.
- The chosen wood is kept too. The mark goes back to the first port, and a dawn comes at once, with no
  bells.
- A page that's woken by Back catches up with what the tab has played since.
- If the browser has no room to keep a throw, the tab forgets the whole firing, so that a reload can't
  go back to an earlier part of it. The game goes on, and a reload opens as a new tab would. A star that
  there's no room for shows until a reload. Neither gives a warning.
- **Closing the tab loses its firing,** so the browser asks before one that's under way is left. It
  can't tell that from a reload, and asks then too.
- **A duplicated tab is a separate firing.** It starts as a copy, and neither tab sees the other's throws.

## What's proved

These hold for any woodpile, any run of moves and throws, and any load that starts out as rule 6 requires.

- **The finish.** Two pots with the same heat and ash get the same finish, the one that the chart in How
  to play gives. A pot's heat and ash are the sum of what each burnt stick sent to it, counted once.
- **The sticks.** Each is on the pile, in the air or burnt, and none is lost or gained. Letting go of
  a stick that has been held long enough throws it, unless that wood has run out, another stick is in
  the air or the stoking has stopped. Every thrown stick burns where its path ends, as soon as it gets
  there, and stays burnt. No other stick burns. The kiln opens a fixed time after the stoking stops,
  and never with a stick in the air.
- **The damage.** A pot is chipped just if a stick was off the ground when it first touched that pot.
  No move in the game mends a chipped or overheated pot.
- **Starting afresh.** Once a stick has been thrown, and until the night is scored, the page's buttons
  ask before they replace the firing.
- **The stack.** Every pot stands wholly on a shelf, three at most to each, and at least 10 centimeters
  clear of the others. Stacking changes no shelf, and no pot's number, form or order. No stick can be held
  while stacking, and no pot moves once one has been thrown or the stoking has stopped. A pot that's let
  go on no other follows the four steps under Stacking, and no other pot moves. Putting them back gives
  the night's own stack.
- **Changing places.** A carried pot is on the nearest one that it overlaps, or on a tie the lowest. The
  two change places just if rule 6 would still hold, which it always does if they're of the same width.
  Each then stands where the other did, with its own number, form and order, and no third pot moves.
- **Letting go.** Setting a pot down has the outcome that was forecast, and that pot stays chosen. If it's
  refused, no pot moves. Otherwise every pot stands where it was being drawn. Carrying or returning a pot
  changes no pot's place.
- **The same throws.** Take two firings of the same night and stack, with the same wood, mark and swing for
  each throw. Once their sticks have burnt, they have the same pots, woodpile, coins and stars, however
  long the player waited between throws. A reload plays the kept throws again, so this whole list holds
  after one too. That the page keeps every throw, which rule 4 depends on, is only tested.
- **The draft.** No heat or ash travels downhill or comes in from the yard. A sheltered place gets half
  the heat and no ash. Which places are sheltered is only tested.
- **The score.** Each pot fetches the price that How to play gives, and the takings are their sum. A
  night earns a star for 40% of the full takings, two for 70%, and three just when every pot is as
  ordered and none is chipped. An order that counts as lost can't be filled by more heat or ash.
- **When to stop.** The game finds nothing left to gain just when no more heat or ash could raise any
  pot's price. The page never asks "Stop stoking?" then, or when the pile is empty.
- **The ports.** Moving the mark to the port above or below reaches that port, whenever there is one.
- **The saved stars.** There's no score until the stoking has stopped and the last stick has burnt, and
  after that the firing doesn't change. Saving a score keeps the better of it and that night's best, and
  leaves the other nights alone. If any pot is away from its own place, the score isn't saved as the
  night's own.
- **The pots in the picture.** Each pot in the kiln is drawn with its own heat, ash and chip as they now
  are. It sags just if it's overheated, and shows a chip just if it's chipped. A cold pot has the colors
  of its finish, which come from its heat and ash alone. Only a lifted pot, and one that it would change
  places with, are drawn away from their places. Every pot is given a place for its gauges.

### Where the proofs stop

- The rules for stacking and for changing places are proved for any pot at any place. That the game
  applies them to the carried pot, at the place that it was carried to, is only tested.
- The proofs rely on the game's own answers to three questions, which are only tested: whether a place is
  over a shelf, whether it's inside the kiln, and how high the ground is there.
- A stick is checked against the pots 120 times a second, with each pot taken as a cylinder. If it
  touched two at once, only the lower number would be chipped, but no stack has two pots that close.
- The proofs cover the moves of a firing, including any that's added later. They wouldn't stop a new
  control from putting back an earlier copy of the firing, as an undo would, or from saving a night's own
  stars in some other way. None does today. Tests work today's controls, and back out of a throw in six
  ways, and find the damage still there and no stick returned.
- Some rules hold because they're checked every time:
  - A firing that's reloaded is refused unless playing it again gives just the throws that were kept. That
    a real firing is never refused is only tested.
  - Rule 6 is checked when a night begins, when a stack is reloaded or started again, and before two pots
    change places. That the nights' own stacks pass is tested for all five and for twelve random loads.
    That a good stack is never refused on a reload or a fresh start is only tested.
  - A pot's gauges are moved down until they're found to cover no other's, nor the point half way up any
    pot. Those two checks are only tested.
- The proofs of the picture end at the shapes, colors and places that are handed to the drawing code. They
  don't say what that code puts on the canvas, or what's painted over it.
- The proofs about the page and its drawing assume that Stet's experimental pages behave as documented.

## What's only tested

- The path that a stick takes, and how long that takes.
- How much heat and ash a stick sends to each place, and which places are sheltered. Shelter is
  compared with a walk from the fire, for generated fires and places.
- That every order can be filled at a night's own stack. This is tried for each of the five nights, and
  for twelve random loads.
- That the page saves the score when a night ends, and that the kiln then opens. The tests stop with a
  stick in the air, both one that wins a star and one that loses it, and play in two tabs at once.
- That the page keeps each throw, and finds the same night or potluck again. Generated firings are
  played with and without replays, and compared. The page is reloaded with a stick in the air, during
  a swing, once the stoking has stopped, beside another tab, and with its storage spoiled or full.
  Waking a page by Back is imitated, and no test duplicates a tab.
- That the page keeps the stack, opens a firing that was kept before pots could be moved, and shows a
  restacked firing's stars in their own row.
- Which pot a press picks, where a drag or the keys carry it, and each way of returning it. That the
  buttons for stacking show without scrolling is tried on six phones, from 320 by 568 and 568 by 320 up.
- That a press on the kiln doesn't scroll the page, in four windows that are scrolled part way and to the
  bottom, and that a click moves no pot.
- What the news says of a carried pot and of a drop, that a pot that would be refused is marked in red,
  and that a carried pot and its cross are in front of other pots' gauges.
- Which places are in shade, on the cards and in the picture. That no pot's gauges cover another's or
  hide a pot, and that they stay inside the picture.
- That the browser asks before a firing that's under way is left, and that the news says to wait for
  dawn when no pot might fetch more.
- Where the focus goes, which way the arrows aim in six shapes of window, and that the kiln, the
  woodpile and the news all show in nine wide ones, from 568 by 320 up.
- That a double click throws nothing, and that a stray finger doesn't disturb a swing.
- The pixels. The tests read back each finish's colors on the chart, on every night's orders, and at
  dawn on whole and chipped pots. They follow a chip and a sag from the night to the sale, and a
  stick from the air to its ember.
- That the pictures come back after a graphics restart, and that it changes nothing in the game. A script
  restarts Chromium's graphics at each step of a night, and compares every canvas, the page's text and
  what's saved with those of a night that had no restart. It counts frames, and not seconds.
- The rest of what the page shows and handles: the figures, the pointer, the keys and the settings.
  The tests check which sounds a throw calls for, but nobody has listened to them.

## The code

It's all in site/src. `rules/` has the game itself, with no vars or views, and firing.stet there keeps
the first three rules, which play.stet carries over to a night as it's played. stacking.stet says where
a pot may stand, and when two change places. logbook.stet has what a tab keeps of a firing, and replays
it. `picture/` draws on the canvas, `sound/` makes the noises, `views/` has the rest of the page, and
game.stet holds the state.

Of Stet's own parts, it uses the starter's look, icons, and the dialog, shortcuts and tooltips
widgets. Five that might have fitted were left:

- extra/data_table, since the orders and the results are pictures in a row, with nothing to sort.
- extra/sortable, since a pot is dragged to any place on a canvas, and not to a position in a list.
- extra/gestures, since nothing is panned or zoomed, and a second finger has to be ignored.
- Tabs, since a night is chosen in a dialog, and the arrow keys are for aiming.
- Toasts, since what a throw did is said in one line beside the kiln, where the player is looking.
