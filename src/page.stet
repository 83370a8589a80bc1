// The page that the picture is drawn on, and what its parts share.
import markup
import ./view { View }

pub const margin = 30
pub const map_gap = 20
pub const width = 2 * margin + 2 * map_gap + View.all.sum(each => each.width)

// Outlines are in this color too, so that a line or a mark stands out on any map.
pub const background = "#0b0e1c"

// The colors of the maps, and what the legend calls them.
pub table Paint | color: Str | label: Str {
  day_land      | "#eadfb4"  | "Day"
  day_sea       | "#8fc3dd"  | "at sea"
  twilight_land | "#c9605a"  | "Twilight"
  twilight_sea  | "#5d4a8f"  | "at sea"
  night_land    | "#3d3f52"  | "Night"
  night_sea     | "#131f4a"  | "at sea"
  reachable     | "#ffab3d"  | "Twilight that the city could have reached"
}

// Something that's drawn, and how far down the page it reaches.
pub data Drawing { shapes: List<Html>, bottom: F64 }

// For something that was drawn below all that's there so far.
pub fn Drawing.add(edit self, take below: Drawing) {
  @shapes.append(take below.shapes)
  @bottom = below.bottom
}

// The whole file. Its stylesheets are plain text, since an Html's can't name a constant such as
// `background`. So they aren't escaped, and mustn't hold any of the writer's words.
pub fn svg(picture: Drawing, stylesheets: Str) -> Text {
  (height, radius) = (picture.bottom, view.height / 2)
  var file = """
    <svg xmlns='http://www.w3.org/2000/svg' viewBox='0 0 {width} {height}' width='{width}' height='{height}'>
    <title>Following the Twilight</title>
    {stylesheets}
    <clipPath id='flat'><rect width='{View.flat.width}' height='{view.height}'/></clipPath>
    <clipPath id='polar'><circle cx='{radius}' cy='{radius}' r='{radius}'/></clipPath>
    <rect width='100%' height='100%' fill='{background}'/>

    """
  for shape in picture.shapes { file.add(shape.xml()) }
  file.add("</svg>\n")
  file
}
