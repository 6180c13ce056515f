// The canvas that the kiln is drawn on.
import browser
import ../game
import ../picture/camera
import ../picture/easel { Easel }

fn animate(canvas: HTMLCanvasElement) {
  var easel = Easel.on(canvas) else return
  loop {
    easel.paint(camera.side_on, game.firing)
    _ = await Window.next_frame()
  }
}

pub view Stage() {
  <canvas id="kiln" role="img" aria-label="The kiln" on.mount={await animate(element)}></canvas>
}
