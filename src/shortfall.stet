// Why some shapes can't be made from a product's photos.
import ./background { ColorNeed, needs }
import ./crop_set { is_impossible }
import ./mending { can_all_be_met }
import ./oversize { Oversize, lists_unmet, oversized }
import ./photo { Colorway, have_distinct_colors }
import ./shape { Shape }

pub type Shortfall = needs_background(Listed<ColorNeed>) | too_large(Listed<Oversize>)
pub data Listed<T> { colors: List<T> }

pub spec fn Shortfall.explains(self, shapes: [Shape], colorways: [Colorway]) -> Bool {
  have_distinct_colors(colorways) and match self {
    // Nobody is asked for background that they couldn't supply.
    :needs_background(Listed { colors }) => not colors.is_empty()
      and colors == needs(shapes, colorways)
      and can_all_be_met(colors, colorways)
    :too_large(Listed { colors }) =>
      not colors.is_empty() and lists_unmet(colors, needs(shapes, colorways), colorways)
  }
}

// Returns none if all of the shapes can be made.
pub fn shortfall_in(shapes: [Shape], colorways: [Colorway]) -> Shortfall? {
  proved require have_distinct_colors(colorways)
  claim (result is not none) == any shape in shapes { is_impossible(shape.layout, colorways) }
  claim if result is some(shortfall) { shortfall.explains(shapes, colorways) }

  asked = needs(shapes, colorways)
  if asked.is_empty() { return none }
  too_large = oversized(asked, colorways)
  if too_large.is_empty() { return :needs_background(Listed { colors: asked }) }
  :too_large(Listed { colors: too_large })
}
