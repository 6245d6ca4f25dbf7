// Draws the course on the meadow: its lanes, its starting line and its ruler.
import browser
import vectors { vec2 }
import ../course
import ../overlook { Overlook, far_edge, ruler_height }
import ./pen { Pen, line }

const chalk = "#f4ecdf"

pub fn draw(pen: Pen, view: Overlook) {
  pen.fill_style = "#f4ecdf0b"
  for lane in 0..view.lane_count by 2 {
    top = far_edge(view.size) + F64(lane) * view.lane_height()
    pen.fill_rect(0, top, view.size.x, view.lane_height())
  }

  draw_ruler(pen, view)
  draw_start(pen, view)
}

fn draw_ruler(pen: Pen, view: Overlook) {
  y = view.size.y - ruler_height
  line(pen, [vec2(0.0, y), vec2(view.size.x, y)], "#f4ecdf80", 1.0)
  pen.font = "italic 13px Georgia, serif"
  pen.text_align = :center
  pen.fill_style = chalk

  // Where there's no room to number every meter, some are only marked.
  numbered = (34.0 / view.scale).ceil().to_int_clamped()
  first = (-view.line / view.scale * 2.0).ceil().to_int_clamped()
  last = ((view.size.x - view.line) / view.scale * 2.0).floor().to_int_clamped()
  for halves in first..=last {
    x = view.line + F64(halves) / 2.0 * view.scale
    is_whole = halves % 2 == 0
    line(pen, [vec2(x, y), vec2(x, y + if is_whole { 7.0 } else { 3.0 })], chalk, 1.5)
    if is_whole {
      line(pen, [vec2(x, far_edge(view.size)), vec2(x, y)], "#f4ecdf1c", 1.0)
    }

    if halves % (2 * numbered) == 0 and x < view.size.x - 14.0 {
      pen.fill_text("{halves / 2} m", x, y + 21.0)
    }
  }
}

// A dotted line rises from the start to the height that the seeds are dropped from.
fn draw_start(pen: Pen, view: Overlook) {
  far_end = vec2(view.line, far_edge(view.size))
  line(pen, [far_end, vec2(view.line, view.size.y - ruler_height)], "#f4ecdfcc", 2.5)
  top = view.camera(0).origin - vec2(0.0, course.drop_height * view.scale)
  pen.set_line_dash([1, 6])
  line(pen, [far_end, top], "#f4ecdf88", 1.5)
  pen.set_line_dash(List<Int>())
}
