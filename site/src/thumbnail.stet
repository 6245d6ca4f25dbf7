// A small picture of a design, for a button or a row.
import browser
import ./body { Body }
import ./design { Design }
import ./pictures/easel { keep_drawn }
import ./pictures/pen { Pen }
import ./pictures/specimen
import ./sheet

// It's drawn at a size that's sharp on any screen, and CSS shrinks it.
const shrinkage = 5

pub view Thumbnail(seed: Design) {
  <canvas
    class="thumbnail"
    width={sheet.width / shrinkage}
    height={sheet.height / shrinkage}
    aria-hidden="true"
    on.mount={await keep_drawn(element, pen => draw(pen, seed), is_fixed: true)}
  ></canvas>
}

fn draw(pen: Pen, seed: Design) { specimen.draw(pen, Body(seed), F64(pen.canvas.width)) }
