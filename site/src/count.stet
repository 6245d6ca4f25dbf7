// A figure in the color of the fall that it counts. A zero is left plain.
import ./rotation { Fall }

pub view Count(fall: Fall, count: Int, unit: Str = "") {
  <span class="count {fall.name}" class.zero={count == 0}>"{count}{unit}"</span>
}
