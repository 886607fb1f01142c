// Reads shapes back from a drawing.
import markup
import vectors { Vec2, vec2 }

pub fn text_of(shapes: [Html]) -> Text { shapes.map(shape => shape.xml()).join("") }

// Reads back the points of each line or polygon in a drawing that has just this class.
pub fn shapes_in(drawing: Str, class: Str) -> List<List<Vec2<F64>>> {
  drawing.split_text("class='{class}' points='")
    .list()[1..]
    .map(rest => points_of(rest.cut('\'').0))
}

// Reads back the outline and the hole of the one pierced shape that has this class.
pub fn loops_in(drawing: Str, class: Str) -> List<List<Vec2<F64>>> {
  [_, rest] =
    drawing.split_text("<path class='{class}' fill-rule='evenodd'").list() else panic("there's one")
  rest.cut('/').0.split('M').list()[1..].map(points => points_of(points.cut('Z').0))
}

fn points_of(pairs: Str) -> List<Vec2<F64>> { pairs.words().map(point_of) }

fn point_of(pair: Str) -> Vec2<F64> {
  [x, y] = pair.split(',').filter_map(number => number.to_float()) else panic("it's a pair")
  vec2(x, y)
}

// A drawing's coordinates are rounded to a tenth of a pixel.
pub fn is_drawn_at(point: Vec2<F64>, expected: Vec2<F64>) -> Bool {
  (point - expected).max_abs_component() <= 0.051
}
