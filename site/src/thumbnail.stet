// A small picture of a design, for a button or a row.
import browser
import ./body { Body }
import ./design { Design }
import ./pictures/specimen
import ./sheet

// It's drawn once, at a size that's sharp on any screen, and CSS shrinks it.
const shrinkage = 5

pub view Thumbnail(seed: Design) {
  <canvas
    class="thumbnail"
    width={sheet.width / shrinkage}
    height={sheet.height / shrinkage}
    aria-hidden="true"
    on.mount={
      pen = element.get_context("2d") else return
      specimen.draw(pen, Body(seed), F64(element.width))
    }
  ></canvas>
}
