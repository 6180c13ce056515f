# Stoking the Hill Kiln

This is a game about one night at a climbing kiln. Every pot inside has been ordered in a certain finish,
and you have a small pile of sticks to throw through the side ports. Each burns where it stops, and sends
heat and ash uphill. At dawn the pots come out, colored by what reached them, and are sold. There are five
nights to play, and then any number of random loads, which are called potlucks.

It's a web page with no server, written in Stet, whose pages are experimental. It needs Node 22.15 or
later. The tests need Chromium too, and the script in test/ needs Python 3.10 or later.

    stet run        # serves the game at http://127.0.0.1:8080
    stet test       # runs the tests, and with --scripts the one in test/ too
    stet prove      # proves the claims
    stet release    # writes the site to site/dist

## How to play

Point between the shelves, press and hold, and let go as the ring crosses your mark. To back out, let go
outside the picture. **Steady hand** takes away the timing. Pine is hot, and oak is ashy.

Each pot has two gauges, for heat and ash, both at its foot and on its card below the kiln. They show what
your throw would add, and their frames show what was ordered. The news, a line beside the kiln, says what
each throw did. **How to play**, on the page, has the chart of finishes and the prices.

By keyboard, the arrows aim, A and D change the port, Space throws, Escape backs out, and W changes the
wood. On an upright phone the kiln climbs up the screen, and the arrows turn with it. On one that's held
sideways, the woodpile and the news are beside the kiln.

Until you throw a stick or stop stoking, **Stack the kiln** lets you move the pots. Drag one, or choose it
with A and D, lift it with Space, carry it with the arrows, and set it down with Space. **Put them back**
restores the night's own stack, and **Done** goes back to throwing.

### A short firing

Open the game in a new tab, with nothing saved, and it starts on First Fire. Keep the mouse off the
picture, since it moves your mark, and let each stick land before you throw the next.

1. Choose **Steady hand**, and reload the page. That puts the mark at the first port, and gives the kiln
   the focus.
2. Press Space three times. Pot 1 now has heat 93 and ash 12, and its card says "Just right".
3. Press D to go to the second port, and press Space. Pot 2 has heat 73 and ash 28, which is just right too.
4. Choose **Wait for dawn**, and then **Stop**.

A few seconds later the kiln opens: "2 of 5 pots came out as ordered. You made 20 of 50 coins." That earns
one star of three.

## The rules

### What always holds

1. Each pot's finish is decided only by its own recorded heat and ash.
2. Every stick that's thrown burns once, wherever it landed.
3. A pot that has been chipped or overheated stays that way for the rest of the firing.
4. A reload, at any moment, never mends a pot, gives back a stick or burns one twice. [Known
   limits](#known-limits) has the three exceptions: full storage, a copied tab and a change to the rules.
5. The same throws at the same stack give the same pots, coins and stars, with or without reloads.
6. Every pot stands wholly on a shelf, three at most to each, and at least 10 centimeters clear of the
   others. Stacking never moves a shelf, adds or loses a pot, or changes a pot's number, form or order.
7. Once a stick has been thrown, no pot moves for the rest of that firing.
8. A restacked firing never changes a night's own stars.
9. When two pots change places, no third pot moves.
10. Letting go of a pot does what the carried pot showed that it would.
11. A click without a drag moves no pot, in any window, however it's scrolled.
12. A stick chips a pot just if it's off the ground when it first touches it. So one that slides into a pot
    chips nothing, even if it then drops off the shelf. The ring's red warning follows the same rule.
13. Redrawing the picture changes no pot, stick or star. If the browser restarts its graphics, every
    picture comes back as it was, with no reload.

### Stoking and scoring

- A stick that falls outside the kiln burns there, and reaches no pot.
- A chip halves a pot's price, and doesn't change its finish. A heat of 100 overheats a pot, which slumps
  and is worth nothing.
- You may stop early. Unthrown sticks stay on the pile, and one that's in the air still burns.
- The page says to wait for dawn once no pot's price can rise. A raw pot's still can, even if its order is
  lost. Until then the page asks before it stops, unless the pile is empty.
- A night is scored once the stoking has stopped and the last stick has burnt. It earns a star for 40% of
  the full takings, two for 70%, and three when every pot is as ordered and none is chipped.
- From the first throw until the night is scored, the page and the browser ask before the firing is left.
  An abandoned firing earns nothing.

### Stacking

Nothing can be thrown while stacking. A carried pot is on another if its middle is over a shelf and the two
overlap, which rims that only touch don't. Of several it's on the nearest, and on a tie the lowest number.

When it's let go on another, the two change places, even on the same shelf or a full one, and the carried
pot stays chosen. If that would break rule 6, it's refused as too wide: neither pot moves or slides, and no
other is tried. When it's let go anywhere else, these four steps apply in order:

1. It's refused if its middle isn't over a shelf, edges included.
2. It's refused if three other pots are on that shelf.
3. It slides in just far enough to stand wholly on the shelf.
4. It's refused if its rim is then under 10 centimeters from another's. The lowest such pot is named.

- While a pot is carried, the picture and the news show what letting go would do, as in "Pot 5 would change
  places with pot 1." A red cross marks a refusal. The pot and its cross are in front of the other pots and
  their gauges.
- A refused pot goes back, and the news says why, as in "Pot 5 is too wide for pot 1's place." After a
  change of places it says "Pots 1 and 5 changed places."
- A press on any part of a pot, or on its gauges, chooses it. That becomes a drag once the pointer has
  moved 5 pixels in the window, so scrolling isn't one. The pot then goes as far as the pointer does.
- Pot 1 starts out chosen, and A and D go round the pots unless one is lifted. An arrow carries a pot 10
  centimeters, but not out of the kiln.
- Only what lifted a pot can carry it or set it down. Escape, a canceled touch, letting go outside the
  picture, a loss of the focus, "Done" and "Put them back" all return it. The last doesn't end the stacking.
- The floor is shaded straight uphill of each large pot, as wide as the pot and for 500 centimeters from
  its middle. If a pot's middle is in shade, edges included, its card says "Behind pot 5" in place of
  "Needs heat", naming the large pot that's furthest uphill. Both follow the pots as they're drawn. They're
  only a guide, since real shelter depends on where each stick lands.

### Your own stack

- A load is restacked if any pot is away from its own place. It's fired by the same rules, but there may be
  no way to fill every order. Its advice and its dawn say "Your own stack".
- Its best stars go in a second row in the list of nights, "Your stack", which shows once it has a star.
- "Start this night again" and "Fire this load again" keep the stack, and allow more stacking. "Next night",
  "New potluck" and any choice in Nights, even of the current night, give the night's own without asking
  about yours.

### The gauges at the pots' feet

- No pot's gauges cover another's, or the point half way up another pot, and all are inside the picture. A
  slumped pot counts at its full height.
- Gauges that are in the way move down until they're clear, and hang by a string. At a night's own stack,
  none have to. If there's no room below, as in a crowded stack on an upright phone, they hang to one side.
- Gauges that would hide a pot give way to all the rest, so that they don't look like that pot's own.

### The focus, clicks and scrolling

- The kiln gets the focus when a night begins, after the three buttons for stacking, and after "Keep
  stoking", "Back to the kiln" or Escape in their place. Closing Nights without a choice gives it back to
  that button. A button that has the focus answers Space.
- The key press that works a button throws nothing. Nor does the second half of a double click on one, even
  if it lands on the kiln, and it doesn't take the focus from the kiln.
- A press on the kiln never scrolls the page. So the page gets no shorter after one, until the window
  changes its size, the kiln opens or another night is chosen.

### What's kept

The browser keeps the settings and each night's best stars for all of its tabs. Each tab keeps its own
firing, until a night is started or started again. A reload shows the same night or potluck, with the same
stack, woodpile, chosen wood and burnt sticks, and each pot's heat, ash and chip.

- A reload ends the stacking, returns a lifted pot, and puts the mark back at the first port.
- A stick that was in the air burns once, where it would have landed, and chips what it would have chipped.
  A swing that wasn't let go costs nothing.
- Stoking that had stopped stays stopped. The night gets its stars, and dawn comes at once, with no bells.
- A new tab opens on the first night that has no stars in either row, or else on First Fire. So does one
  whose kept firing can't be read or couldn't have been played, and its stars and settings are unharmed.
- A firing or a star that was kept with no stack belongs to the night's own.
- A page that's woken by Back catches up with what the tab has played since.

## Known limits

- **Full storage.** If there's no room to keep a throw, the tab forgets the whole firing, so that a reload
  can't go back to an earlier part of it. The game goes on, and a reload opens as a new tab would. A star
  that there's no room for shows until a reload. Neither gives a warning.
- **A copied tab** is a separate firing. Neither tab sees the other's throws, so a copy can act as an undo.
- **A change to the rules.** A kept firing is played again under the rules of the page that loads it, which
  could mend a chip.
- Closing a tab loses its firing. The browser can't tell that from a reload, so it asks before both.
- A stick that rests on a port's sill counts as outside.
- A, D and W need a keyboard layout that types those letters.
- On the smallest phones, the news may be below the window. At 320 by 300, The Great Firing is too wide for
  the window.
- Nobody has tried a real phone or any browser but Chromium, or listened to the sound.

## What's proved

These hold for any woodpile, any run of moves and throws, and any load that starts out as rule 6 requires.

- **The finish.** A pot's heat and ash are the sum of what each burnt stick sent to it, counted once. They
  alone decide its finish, which is the one on the chart.
- **The sticks.** Each is on the pile, in the air or burnt, and none is lost or gained. Letting go of one
  that has been held long enough throws it, unless that wood has run out, another is in the air or the
  stoking has stopped. It burns where its path ends, as soon as it gets there, and stays burnt. No other
  stick burns. The kiln opens a fixed time after the stoking stops, and never with a stick in the air.
- **The damage.** A pot is chipped just as rule 12 says, and no move mends a chipped or overheated pot.
- **The draft.** No heat or ash travels downhill or comes in from outside. A sheltered place gets half the
  heat and no ash.
- **The ports.** Moving the mark to the port above or below reaches that port, whenever there is one.
- **The stack.** Rules 6, 7 and 9 hold. No stick can be held while stacking, and no pot moves once the
  stoking has stopped. A pot that's let go changes places or follows the four steps, just as Stacking says,
  and two pots of the same width can always change places. Putting them back gives the night's own stack.
- **Letting go.** Setting a pot down has the outcome that was forecast, and that pot stays chosen. If it's
  refused, no pot moves, and otherwise every pot stands where it was being drawn. Carrying or returning a
  pot changes no pot's place.
- **The same throws.** Two firings of the same night and stack, with the same wood, mark and swing for each
  throw, end with the same pots, woodpile, coins and stars, however long the player waited between throws.
  A reload plays the kept throws again, so this whole list holds after one too.
- **The score.** The prices, the takings and the stars are as How to play and the rules above give them. An
  order that counts as lost can't be filled by more heat or ash.
- **The saved stars.** There's no score until the stoking has stopped and the last stick has burnt, and
  after that the firing doesn't change. Saving a score keeps the better of it and that night's best, and
  leaves the other nights alone. A restacked firing's score isn't saved as the night's own.
- **The questions.** From the first throw until the night is scored, the page's buttons ask before they
  replace the firing. The game finds nothing left to gain just when no more heat or ash could raise a
  price, and never asks "Stop stoking?" then, or when the pile is empty.
- **The pots in the picture.** Each is drawn with its own heat, ash and chip as they now are. It sags just
  if it's overheated, and shows a chip just if it's chipped. A cold pot has the colors of its finish. Only
  a carried pot, and one that it would change places with, are drawn away from their places. Every pot is
  given a place for its gauges.

### Where the proofs stop

- The rules of stacking are proved for any pot at any place. That the game applies them to the carried pot,
  where it was carried to, is only tested.
- The proofs rely on the game's answers to three questions, which are only tested: whether a place is over
  a shelf, whether it's inside the kiln, and how high the ground is there.
- A stick is checked against the pots 120 times a second, with each pot taken as a cylinder. If it touched
  two at once, only the lower number would be chipped, but no stack has two pots that close.
- The proofs cover every move of a firing, including any that's added later. They wouldn't stop a new
  control from putting back an earlier copy of the firing, or from saving stars in some other way. Tests
  work today's controls, and find that none undoes a throw.
- Three things hold because they're checked every time. A reloaded firing is refused unless playing it again
  gives just the throws that were kept. A stack is checked against rule 6 when a night begins or is
  reloaded, and before two pots change places. Gauges are moved until they're found to cover no others and
  hide no pot. It's only tested that a good firing or stack is never refused, and that the gauges' checks
  are right.
- The proofs about the page assume that Stet's pages behave as documented. Those about the picture end at
  the shapes, colors and places that are handed to the drawing code.

## What's only tested

- **The throw.** Tests check a stick's path and how long it takes, how much heat and ash it sends to each
  place, and which places are sheltered.
- **The nights.** Tests find that the five nights and twelve potlucks are soundly stacked, and fill every
  order in them. One plays the short firing above.
- **What's kept.** Tests check that the page keeps each throw, which rule 4 depends on, and the stack and
  the score. They reload in the middle of a throw, beside another tab, and with storage spoiled or full.
  Waking a page by Back is imitated, and no test copies a tab.
- **The controls.** Tests work the mouse, fingers and keys, and follow the focus. They cover which pot a
  press picks, rule 11, double clicks, stray fingers, scrolling, and the browser's question before leaving.
- **What the page shows.** Tests read back the news, the cards, the dawn and the pixels of the finishes,
  chips, shade and gauges. They check that the gauges stay in the picture, that the page fits windows from
  320 by 568 and 568 by 320 up, and which sounds a throw calls for.
- **A graphics restart.** A script restarts Chromium's graphics at each step of a night, and compares every
  canvas, the page's text and what's saved with those of a night that had no restart.

## Where the code is

The program is in site/src. Each .tests file tests the file of the same name, or else the subject that it's
named for, and helpers.tests has what the page tests share.

- **rules/** has the game itself, with no vars or views. firing.stet keeps the first three rules, and
  play.stet carries them over to a night as it's played. stacking.stet says where a pot may stand, and
  handling.stet which one is chosen or carried. logbook.stet writes a firing down, and replays it.
- **game.stet** holds the night that's being played, **saved.stet** has what the browser keeps, and
  **keys.stet** has the keyboard.
- **app.stet** and **views/** have the page. stage.stet there hands the pointer to throwing or dragging.
- **picture/** draws on the canvas, starting from scene.stet. It calls the gauges at a pot's foot a tag.
- **sound/** makes the noises.
- **test/**, at the project's top, has the script that restarts the graphics. **It starts Chromium without
  its sandbox,** and opens only this game in it.

Spec functions, slow models and some tests repeat the code's sums and figures on purpose, so that one slip
can't change both. Don't merge them with the code that they check.

Of Stet's own parts, the page uses the starter's look, icons, and the dialog, shortcuts and tooltips
widgets. It leaves five that might have fitted:

- extra/data_table isn't used, since the orders and the results are pictures in a row, with nothing to sort.
- extra/sortable isn't, since a pot is dragged to any place on a canvas, and not to a position in a list.
- extra/gestures isn't, since nothing is panned or zoomed, and a second finger has to be ignored.
- Tabs aren't, since a night is chosen in a dialog, and the arrow keys are for aiming.
- Toasts aren't, since the news is said in one line beside the kiln, where the player is looking.
