// Lets the night's time pass, and paints the kiln, once in every frame.
import browser
import ../game
import ../picture/easel { Easel }

pub fn run(canvas: HTMLCanvasElement) {
  var easel = Easel.on(canvas) else return
  var last_frame = await Window.next_frame()
  loop {
    now = await Window.next_frame()

    // A hidden tab gets no frames, so a long gap counts as a short one.
    game.advance((now - last_frame).clamp(0.0, 250.0) / 1000.0)
    last_frame = now
    easel.prepare(game.play.daylight())
    easel.paint(game.play)
  }
}
