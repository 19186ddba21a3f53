// Why some shapes can't be made from a product's photos.
import format { Flat }
import json { Json }
import ./background { ColorNeed, needs }
import ./crop_set { is_impossible }
import ./mending { are_mended, are_met, can_all_be_met }
import ./names { Name }
import ./oversize { Oversize, lists_unmet, oversized }
import ./photo { Colorway, have_distinct_colors }
import ./shape { Shape }

pub type Shortfall = needs_background(Listed<ColorNeed>) | too_large(Listed<Oversize>)
pub Shortfall is Json { tag = :member("reason") }

// A case can only be written beside a "reason" if it holds a record. This one gives its list the
// name `colors`.
pub data Listed<T> { colors: List<T> }

pub spec fn Shortfall.explains(self, shapes: [Shape], colorways: [Colorway]) -> Bool {
  have_distinct_colors(colorways) and match self {
    // Nobody is asked for background that they couldn't supply.
    :needs_background(Listed { colors }) => not colors.is_empty()
      and colors == needs(shapes, colorways)
      and can_all_be_met(colors, colorways)
    :too_large(Listed { colors }) =>
      not colors.is_empty() and lists_unmet(colors, needs(shapes, colorways), colorways)
  }
}

// Returns none if all of the shapes can be made.
pub fn shortfall_in(shapes: [Shape], colorways: [Colorway]) -> Shortfall? {
  proved require have_distinct_colors(colorways)
  claim (result is not none) == any shape in shapes { is_impossible(shape.layout, colorways) }
  claim if result is some(shortfall) { shortfall.explains(shapes, colorways) }

  asked = needs(shapes, colorways)
  if asked.is_empty() { return none }
  too_large = oversized(asked, colorways)
  if too_large.is_empty() { return :needs_background(Listed { colors: asked }) }
  :too_large(Listed { colors: too_large })
}

// A shape that can't be made, and what drafting would say if it were the only one.
pub data LeftOut { shape: Name, shortfall: Flat<Shortfall> }
pub LeftOut is Json

// It has an entry for each of the shapes that can't be made, in their order, and no others.
pub spec fn explains_each(entries: [LeftOut], shapes: [Shape], colorways: [Colorway]) -> Bool {
  unmade = shapes.filter(shape => is_impossible(shape.layout, colorways))
  entries.size == unmade.size and every at, shape in unmade {
    entries[at].shape == shape.name and entries[at].shortfall.value.explains([shape], colorways)
  }
}

pub fn explain_each(shapes: [Shape], colorways: [Colorway]) -> List<LeftOut> {
  proved require have_distinct_colors(colorways)
  claim explains_each(result, shapes, colorways)

  shapes.filter_map(shape => {
    LeftOut { shape: shape.name, shortfall: Flat(try shortfall_in([shape], colorways)) }
  })
}

// Doing what an entry asks gets its shape, and doesn't cost any other.
pub proof fn mending_gets_shape(
  shortfall: Shortfall,
  shape: Shape,
  other: Shape,
  colorways: [Colorway],
  mended: List<Colorway>,
) {
  require shortfall.explains([shape], colorways), are_mended(colorways, mended)
  require shortfall is :needs_background(asked) and are_met(asked.colors, colorways, mended)
  claim not is_impossible(shape.layout, mended)
  claim is_impossible(other.layout, colorways) or not is_impossible(other.layout, mended)

  // A shape that could already be made asks for nothing, so any mending meets its needs.
  prove are_met(needs([other], colorways), colorways, mended)
    or is_impossible(other.layout, colorways)
}
