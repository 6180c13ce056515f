import test_tabs { css, wait }
import ../helpers { open_game, sticks_left }

with test_tabs

test "the help says what each finish takes, and keys don't throw while it's open" {
  tab = open_game()
  tab.click("How to play")
  expect tab.texts(css(".chart li")) == [
    "Raw clay Heat 0–39 Any ash",
    "Peach blush Heat 40–69 Ash 0–19",
    "Sesame Heat 40–69 Ash 20–49",
    "Ash frost Heat 40–69 Ash 50+",
    "Fire red Heat 70–99 Ash 0–19",
    "Amber Heat 70–99 Ash 20–49",
    "Green glass Heat 70–99 Ash 50+",
    "Slumped Heat 100+ Any ash",
  ]

  tab.key_down("space")
  wait(750ms)
  tab.key_up("space")
  tab.click("Back to the kiln")
  expect sticks_left(tab) == ["Pine 11"]
}

test "the help lists every key, however narrow the window or large the zoom" {
  set_time_limit(2m)
  (width, height) = each((1280, 800), (640, 400), (320, 200), (390, 800))
  tab = open_game()
  tab.resize(width, height)
  tab.press_in("How to play", "enter")
  expect tab.texts(css(".shortcuts dt")) == [
    "Aim downhill",
    "Aim uphill",
    "Aim further in",
    "Aim nearer",
    "The port below",
    "The port above",
    "Hold to swing, let go to throw",
    "Stop the swing",
    "Change wood",
    "Carry downhill",
    "Carry uphill",
    "Carry further in",
    "Carry nearer",
    "The previous pot",
    "The next pot",
    "Lift the pot, or set it down",
    "Return a lifted pot",
  ]
}

test "the help says how two pots change places" {
  tab = open_game()
  tab.click("How to play")
  expect tab.has_text(css(".help"), "Let a pot go on another, and the two change places")
}
