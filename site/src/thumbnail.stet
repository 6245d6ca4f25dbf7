// A small picture of a design, for a button or a row.
import browser
import ./body { Body }
import ./design { Design }
import ./pictures/specimen
import ./sheet

// It's drawn at a size that's sharp on any screen, and CSS shrinks it.
const shrinkage = 5

pub view Thumbnail(seed: Design) {
  <canvas
    class="thumbnail"
    width={sheet.width / shrinkage}
    height={sheet.height / shrinkage}
    aria-hidden="true"
    on.mount={
      draw(element, seed)
      element.on_contextrestored(_ => draw(element, seed))
    }
  ></canvas>
}

fn draw(canvas: HTMLCanvasElement, seed: Design) {
  pen = canvas.get_context("2d") else return
  specimen.draw(pen, Body(seed), F64(canvas.width))
}
