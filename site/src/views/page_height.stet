// Keeps a press on the kiln from scrolling the page.
//
// A press changes the news, the buttons and the cards. If they then took less room, a page that's
// scrolled to the bottom would have to scroll back, and the picture would move under the pointer.
// So it would if the advice above it lost a line.
import page
import ../game

// In pixels. The whole page, and the night's title and advice, are at least as tall as they were at
// the last press.
pub data Heights { whole: F64 = 0.0, tonight: F64 = 0.0 }

pub var least = Heights {}

pub fn keep() {
  if page.rect(".game") is some(whole) and page.rect(".tonight") is some(tonight) {
    @least = Heights { whole: whole.height, tonight: tonight.height }
  }
}

// Another night, a dawn or another window has heights of its own.
task forget_heights {
  restart on game.play.night, game.play.is_kiln_open()

  loop {
    @least = Heights {}
    await Window.wait_for(["resize"])
  }
}
