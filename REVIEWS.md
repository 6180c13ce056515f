# Reviews

## 2027-01-09, of 6a78e41

One small bug was found.

### Bug: a stick that slides into a pot at a shelf's edge chips it

- **Input.** In First Fire, with Steady hand on, choose "Stack the kiln" and let pot 1 go at (135, 200).
  It slides in to (152, 200). Choose "Done", and throw pine at (144, 236).
- **The right answer** is no chip. The stick comes down on the shelf clear of the pot, and slides 7
  centimeters before it first touches it. README.md says that "a stick chips a pot that it hits in
  flight, and not one that it slides into". With the pot at (154, 200), a throw at (147, 236) slides
  into it too, and chips nothing.
- **What it did.** The stick glances off the pot and drops from the shelf. The news says "It chipped
  pot 1.", which halves its price and rules out three stars. The ring is red beforehand.

Such a throw can be found on all five nights, once a pot stands at a shelf's edge. No mark gives one
at a night's own stack, with Steady hand.

### For the owner to decide

README.md or the last closing note names each of these, so none is counted as a bug.

1. **Changing places is often refused once a pot has slid in from an edge,** though the ticket has no
   such refusal. In First Fire, let pot 1 go at (135, 150), and then pot 3 on it: "Pot 3 is too wide for
   pot 1's place.", by 1 centimeter. In random drags round Tight Pack, 106 of 181 drops on another pot
   were refused. None is at the five nights' own stacks. This is the question at the top of README.md.
2. **A player's own stack is lost with no question, and can't be had back.** Move a pot in First Fire,
   and choose First Fire in Nights, where it's marked as the current night: the stack is gone.
3. **With the tab's storage full, a reload loses the firing.** Nothing says that throws aren't being kept.
   After three throws in First Fire, a reload gave Pine 11 again, which rule 4 by itself forbids.
4. **A copy of the tab works as an undo.** Throw once at (80, 150) in First Fire, copy the tab, and throw
   three more to overheat pot 1. The copy still has Pine 10 and a sound pot. This was tried with
   `window.open`, and not the browser's Duplicate.
5. **Gauges can hide nearly all of another pot,** and then a press there picks the gauges' pot. In Falling
   Ash, with pot 2 at (380, 260), little but pot 3's rim shows. Crowded stacks on a phone do it too.

### What was tried, and held

- **In Chromium, by mouse and by emulated finger:** 340 random drags in Tight Pack. Each did what the news
  had forecast, moved no third pot, and left a stack that a separate check of rule 6 accepted. Both stacks
  were then fired with timed swings, and reloaded after every other throw, with the same gauges and pile.
- Back and Forward during a firing, stars saved by a page that Back woke, keys with a dialog open or with
  nothing focused, and double clicks whose second half lands on "Abandon" or "Wait for dawn".
- **On the rules alone:** 155,000 random throws at own and random stacks, with none that flew without end
  or stopped inside a pot or a wall. 400 random firings were saved and replayed at random moments, and
  came out the same. 150 random potlucks were all soundly stacked.
- Not tried: a real phone, any other browser, and the sound.
