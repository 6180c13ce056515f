# Reviews

## 2027-01-09, of 6a78e41

One small bug was found.

### Bug: a stick that slides into a pot at a shelf's edge chips it

- **Input.** In First Fire, with Steady hand on, choose "Stack the kiln" and let pot 1 go at (135, 200).
  It slides in to (152, 200). Choose "Done", and throw pine at (144, 236).
- **The right answer** is no chip. The stick comes down on the shelf clear of the pot, and slides 7
  centimeters before it first touches it. README.md says that "a stick chips a pot that it hits in
  flight, and not one that it slides into". With the pot at (154, 200), a throw at (147, 236) slides
  into it too, and chips nothing.
- **What it did.** The stick glances off the pot and drops from the shelf. The news says "It chipped
  pot 1.", which halves its price and rules out three stars. The ring is red beforehand.

Such a throw can be found on all five nights, once a pot stands at a shelf's edge. No mark gives one
at a night's own stack, with Steady hand.

### For the owner to decide

README.md or the last closing note names each of these, so none is counted as a bug.

1. **Changing places is often refused once a pot has slid in from an edge,** though the ticket has no
   such refusal. In First Fire, let pot 1 go at (135, 150), and then pot 3 on it: "Pot 3 is too wide for
   pot 1's place.", by 1 centimeter. In random drags round Tight Pack, 106 of 181 drops on another pot
   were refused. None is at the five nights' own stacks. This is the question at the top of README.md.
2. **A player's own stack is lost with no question, and can't be had back.** Move a pot in First Fire,
   and choose First Fire in Nights, where it's marked as the current night: the stack is gone.
3. **With the tab's storage full, a reload loses the firing.** Nothing says that throws aren't being kept.
   After three throws in First Fire, a reload gave Pine 11 again, which rule 4 by itself forbids.
4. **A copy of the tab works as an undo.** Throw once at (80, 150) in First Fire, copy the tab, and throw
   three more to overheat pot 1. The copy still has Pine 10 and a sound pot. This was tried with
   `window.open`, and not the browser's Duplicate.
5. **Gauges can hide nearly all of another pot,** and then a press there picks the gauges' pot. In Falling
   Ash, with pot 2 at (380, 260), little but pot 3's rim shows. Crowded stacks on a phone do it too.

### What was tried, and held

- **In Chromium, by mouse and by emulated finger:** 340 random drags in Tight Pack. Each did what the news
  had forecast, moved no third pot, and left a stack that a separate check of rule 6 accepted. Both stacks
  were then fired with timed swings, and reloaded after every other throw, with the same gauges and pile.
- Back and Forward during a firing, stars saved by a page that Back woke, keys with a dialog open or with
  nothing focused, and double clicks whose second half lands on "Abandon" or "Wait for dawn".
- **On the rules alone:** 155,000 random throws at own and random stacks, with none that flew without end
  or stopped inside a pot or a wall. 400 random firings were saved and replayed at random moments, and
  came out the same. 150 random potlucks were all soundly stacked.
- Not tried: a real phone, any other browser, and the sound.

## 2027-01-09, a second review, of b9d7fed

This one looked at the release build in its surroundings: scrolled windows, lost graphics, blocked storage
and sound. Two bugs were found. The code hasn't changed since the review above, so that one's bug stands too.

### Bug: in a low window that's scrolled down, a click moves a pot

- **Input.** Open First Fire at 1280 by 600, with a mouse. Choose "Stack the kiln", and scroll to the bottom,
  39 pixels, to see the whole of the cards. Click pot 2, with the mouse slipping 1 pixel sideways between the
  press and the release.
- **The right answer** is that pot 2 is chosen, and stays at (380, 150), as it does when the page isn't
  scrolled. README.md says that "a click without a drag moves nothing", and that a press "is a click until
  it moves 5 pixels".
- **What it did.** The picture jumps 5 pixels at the press, and pot 2 ends up at (377, 161). The advice
  changes to "Your own stack." A perfect firing then made 50 of 50 coins, and its three stars were saved under
  "Your stack", with none for First Fire itself.

It also happens at 1366 by 607, 1280 by 560, 1093 by 526 and 960 by 540, and in The Great Firing at 800 by
600 and 683 by 650. It didn't with a mouse that kept quite still, or by finger at twelve sizes.

### Bug: the picture stays broken after the browser's graphics restart

- **Input.** Open First Fire at 390 by 800, with a touch screen of 2 pixels to the point, and turn on Steady
  hand. Restart Chromium's graphics process, by the DevTools command `Browser.crashGpuProcess`. That stands
  in for a graphics driver's reset, or for a phone reclaiming memory, neither of which was tried. The page
  lives on, and the browser restores its canvases. Tap the mark, where it's now drawn.
- **The right answer** is the picture as it was, and a stick at (80, 150), since Steady hand throws right at
  the mark.
- **What it did.** The kiln is drawn at about half its size, in a corner, with no floor, far wall or sky, and
  each frame is smeared over the last. The tap throws at (655, 267), three ports uphill, and the stick is
  spent. The pots on the cards are blank. It was no better 20 seconds later. A reload mends it, and keeps
  the firing, but nothing says to try one.

At 1280 by 800 the size stays right, and the rest is as bad. At dawn, every pot disappears.

### For the owner to decide

1. **Stars that can't be saved look saved.** With site data blocked, or the browser's lasting storage full,
   throw three times at (80, 150) and once at (280, 150) in First Fire, and stop. Nights shows a star. Choose
   "Next night" and reload, and it's gone, with no warning. README.md gives this limit only for a firing.
2. **The D key does nothing on a Russian keyboard layout,** where it types another letter. Only A and D choose
   a pot by keyboard. Caps Lock does no harm.
3. **At 320 by 568 in The Great Firing, most of the news is below the window.** It's the only place that says
   why a pot was refused. The buttons do show, which is all that the ticket asked.

### What was tried, and held

- 1,500 potlucks, from across the range of seeds, on the rules alone. Each can be fired to three stars with
  three sticks to spare, at marks that a player can aim at. With the processor slowed six times, twelve new
  potlucks never held the page up for more than about half a second.
- The sound, measured and not heard. Throws and the dawn make some, and none is loud enough to distort. Mute
  silences a stick that's in the air, the sound comes back afterwards, and a reloaded dawn is silent.
- Dawn arriving behind How to play, Nights and "Abandon this firing?", with each answer to that. Enter held
  down on the two buttons that ask first. Turning a phone during a swing and during a drag.
- Playing a night through with storage blocked, and with the saved stars cut short or out of range.
- About 900 random clicks, touches, keys and changes of window size, with 180 throws and 52 reloads. Nothing
  crashed, no kept throw changed, and no reload changed a gauge or the pile.
- Not tried: a real phone, any browser but Chromium, and a screen reader.
