// A small canvas with one finished pot on it.
import browser
import ../picture/glaze
import ../picture/ink { Pixel, placed }
import ../rules/firing { Record }
import ../rules/kiln { Form }

fn paint(canvas: HTMLCanvasElement, form: Form, record: Record) {
  claim before glaze.draw(_, drawn_form, shown) { drawn_form == form and shown == record }

  pen = canvas.get_context("2d") else return
  side = F64(canvas.width)

  // Small pots are enlarged more than large ones, but still look smaller.
  scale = side / (F64(max(form.height, form.radius * 2)) * 0.9 + 22.0)
  placed(pen, Pixel { x: side / 2.0, y: side * 0.9 }, scale, () => glaze.draw(pen, form, record))
}

// When the browser restarts its graphics, it hands the canvas back blank.
fn keep_painted(canvas: HTMLCanvasElement, form: Form, record: Record) {
  paint(canvas, form, record)
  canvas.on_contextrestored(_ => paint(canvas, form, record))
}

// The canvas has `pixels` each way, which should be about twice the size that it's shown at.
pub view PotPicture(form: Form, record: Record, pixels: Int) {
  <canvas
    key={(form, record)}
    width={pixels}
    height={pixels}
    aria-hidden="true"
    on.mount={keep_painted(element, form, record)}
  ></canvas>
}
