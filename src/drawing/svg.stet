// The few SVG shapes that the drawing needs. Points are in pixels, with y down.
import markup
import vectors { Vec2, vec2 }

pub type Point = Vec2<F64>

const style: Html = embed "style.html"

// Only a drawing with the clearance check needs this.
pub const overlay_style: Html = embed "overlay.html"

// Only a drawing with a drilled mirror needs this.
pub const holes_style: Html = embed "holes.html"

pub fn document(size: Point, shapes: [Html]) -> Text {
  width = pixels(size.x)
  height = pixels(size.y)
  page: Html = """
    <svg xmlns="http://www.w3.org/2000/svg" width="{width}" height="{height}" viewBox="0 0 {width} {height}">
    <title>Periscope layout</title>
    {style}{rectangle("paper", vec2(0.0, 0.0), size)}{shapes}</svg>

    """
  page.xml()
}

// Moves the shapes' origin to `corner`.
pub fn group(class: Str, corner: Point, shapes: [Html]) -> Html {
  "<g class='{class}' transform='translate({pair(corner)})'>\n{shapes}</g>\n"
}

pub fn rectangle(class: Str, corner: Point, size: Point) -> Html {
  polygon(class, [corner, corner + vec2(size.x, 0.0), corner + size, corner + vec2(0.0, size.y)])
}

pub fn polygon(class: Str, points: [Point]) -> Html {
  "<polygon class='{class}' points='{points.map(pair).join(" ")}'/>\n"
}

// Draws a polygon with another cut out of it, if that has any points.
pub fn pierced(class: Str, outline: [Point], hole: [Point]) -> Html {
  if hole.is_empty() { return polygon(class, outline) }

  loops = [outline, hole].map(points => "M{points.map(pair).join(" ")}Z").join(" ")
  "<path class='{class}' fill-rule='evenodd' stroke-linejoin='round' d='{loops}'/>\n"
}

pub fn line(class: Str, points: [Point]) -> Html {
  "<polyline class='{class}' points='{points.map(pair).join(" ")}'/>\n"
}

pub fn text(class: Str, at: Point, words: Str) -> Html {
  "<text class='{class}' x='{pixels(at.x)}' y='{pixels(at.y)}'>{words}</text>\n"
}

// An arrow that points almost at the reader is too short to have a head, and is drawn as a dot.
pub fn arrow(class: Str, from: Point, to: Point) -> Html {
  length = (to - from).length()
  if length < 6.0 {
    return "<circle class='head {class}' cx='{pixels(to.x)}' cy='{pixels(to.y)}' r='3'/>\n"
  }

  heading = (to - from) / length
  neck = to - heading * 6.0
  wing = heading.perpendicular() * 3.0
  "{line(class, [from, neck])}{polygon("head {class}", [to, neck + wing, neck - wing])}"
}

fn pair(point: Point) -> Text { "{pixels(point.x)},{pixels(point.y)}" }

fn pixels(number: F64) -> Text {
  require number.is_finite()

  number.to_fixed(1)
}
