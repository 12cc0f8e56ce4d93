// Every marking on the map, whether a contour, a figure or a name, is made of short straight
// strokes.
import ../geometry/space { Point }

pub type Nib = contour | index_contour | coast | lettering

pub data Stroke { from: Point, to: Point, nib: Nib }
