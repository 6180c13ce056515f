// Keeps a press on the kiln from scrolling the page.
//
// A press changes the news, the buttons and the cards. If they then took less room, a page that's
// scrolled to the bottom would have to scroll back, and the picture would move under the pointer.
import page
import ../game

// In pixels. The page is at least as tall as it was at the last press.
pub var least = 0.0

pub fn hold() {
  if page.rect(".game") is some(box) { @least = box.height }
}

// Another night, a dawn or another window has a height of its own.
task let_go {
  restart on game.play.night, game.play.is_kiln_open()

  loop {
    @least = 0.0
    await Window.wait_for(["resize"])
  }
}
