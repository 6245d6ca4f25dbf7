// How figures are written, wherever they show.

pub fn meters_text(centimeters: Int) -> Text { (F64(centimeters) / 100.0).to_fixed(2) }
