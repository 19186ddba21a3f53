# Notes

## Open questions
- **Should colors that share an image be judged together for `too_large`?** Taken as no, since the rule goes by each color's own `extend`. If two colors in a 99,400 pixel image each need 600 on opposite sides, one file with both would be too wide, so each has to extend its own copy under a new `image`.

## Rules that must always hold
1. Every crop stays inside its image, shows no excluded area, and has exactly its shape's proportions.
2. Every crop shows the whole product, and no label covers any of it.
3. In each shape, all colors of a product have a matching scale and stand in the same place.
4. When we're asked for more background, it's really needed, adding that much is enough, and the extended image is never too large to submit.
5. Replacing a photo voids the draft, and a void draft is never released.
6. The storefront gets only what an art director released, and keeps getting it until the next release.
7. All colors of a product switch together.
8. A name picks one shape, or one color of a product, and the storefront gets each crop under the names that it was made for.
9. A release gives each of its images one size.
10. No shape is added or replaced with a ratio whose lowest terms are both over 25, and a ratio that's offered as `nearest` is accepted.
11. Only the storefront's reply is open to scripts on other sites.

## Other rules
The owner decided these:
- The product stays centered. Each shape says where its middle and its baseline go, and a photo that's too tight for that needs more background, even if a lopsided crop would fit.
- Rounding always goes the same way, so a photo can be asked for one more pixel when its mirror image wouldn't be.
- Scale goes by the longer side of the product's rectangle, which fills the same share of the crop in every color, to within 1%.
- The baseline is its rectangle's lower edge.
- A released set keeps the shapes and labels that it was approved for, so the storefront has to take its label positions from the set.
- A set can't be taken down for now. It can only be replaced by another release.
- Anyone may fetch released crops.
- An `image` names a file only within its product. If a file shows two products and is resized for one, nothing notices that the other's released crops are now wrong.

These fill in the details:
- Submitting a photo voids the draft even if nothing in it changed.
- A draft that a change of shapes voided stands again if the shapes are put back exactly as they were, in the same order.
- A shape or a color that's removed and added again goes last. If that changes their order, a release no longer counts as up to date, though it keeps serving.
- Releasing the draft that's already being served succeeds and changes nothing. An older one can't be released again.
- A photo is refused (409 `image_in_use`) if the product's released set has the same `image` at another size.
- An excluded area can't overlap the product's rectangle, since no crop could then be made.
- A product goes with its last photo, unless it has a release. One with no photos can't have a draft (409 `no_photos`).
- The last shape can't be removed (409 `last_shape`).
- A shape's ratio is saved in its lowest terms.
- A shape that would be one too many, and whose ratio is too fine as well, gets `ratio_too_fine`.
- A write that gets 500 `unsure` may still take effect, even after a read has shown the old data.
- The server won't start if a name or a token is in both staff lists.
