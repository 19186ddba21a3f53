# Notes

## Open questions
None.

## Rules that must always hold
1. Every crop stays inside its image, shows none of the areas that were excluded for its color when it was made, and has exactly its shape's proportions.
2. Every crop shows the whole product, and no label covers any of it.
3. In each shape, all colors of a product have a matching scale and stand in the same place.
4. When we're asked for more background, it's really needed, adding that much is enough, and the extended image is never too large to submit.
5. Replacing a photo voids the draft, and a void draft is never released.
6. The storefront gets only what an art director released, and keeps getting it until the next release or undo.
7. All colors of a product switch together.
8. A name picks one shape, or one color of a product, and the storefront gets each crop under the names that it was made for.
9. A release gives each of its images one size.
10. No shape is added or replaced with a ratio whose lowest terms are both over 25, and a ratio that's offered as `nearest` is accepted.
11. Only the storefront's reply is open to scripts on other sites.
12. A draft leaves a shape out only if it's optional and really can't be made, and then for every color. No set is released without a shape that's required at that moment.
13. A live product never loses a shape, unless an art director named it in `drop` or removed it.
14. Doing what a `needs_background` entry in `left_out` asks is enough to get that shape.
15. At least one shape is required.
16. An undo serves exactly the set that was served before the last release that changed the storefront's colors, images, crops or shapes, or changes nothing.
17. Only an art director can undo, and no other product is affected.
18. A live product never loses a color, unless an art director named it in `drop_colors`.
19. Putting back each image that an `image_resized` lists, at the size given and with no photo disagreeing, is enough to end that refusal.

## Other rules
The owner decided these:
- The product stays centered. Each shape says where its middle and its baseline go, and a photo that's too tight for that needs more background, even if a lopsided crop would fit.
- Rounding always goes the same way, so a photo can be asked for one more pixel when its mirror image wouldn't be.
- Scale goes by the longer side of the product's rectangle, which fills the same share of the crop in every color, to within 1%.
- The baseline is its rectangle's lower edge.
- A released set keeps the shapes and labels that it was approved for, so the storefront has to take its label positions from the set.
- A set can't be taken down for now. It can only be replaced by another release, or by undoing it.
- Only one step is kept for an undo, and the set that was undone can't be released again by its id.
- Rule 13 holds of an undo, so one that would lose a current shape needs that shape to be optional for every product, as well as named in `drop`.
- An undo isn't a release, for rule 12. So it may go back to a set without a required shape, if the served set lacks it too.
- A photo that resizes an image of the kept release is accepted, and it's the undo that's refused. A file that's overwritten at the same size isn't noticed.
- Anyone may fetch released crops.
- An `image` names a file only within its product. If a file shows two products and is resized for one, nothing notices that the other's released crops are now wrong.
- Each color is judged alone for `too_large`, even if colors share an image.
- Each request for background is judged alone for `too_large`, so rules 4 and 14 hold of each one, and not of a reply's sum.

These fill in the details:
- Submitting a photo voids the draft even if nothing in it changed.
- A draft that a change of shapes voided stands again if the shapes are put back exactly as they were, in the same order, and any that it left out are optional. It can't once a newer draft was made.
- A shape that was left out still counts as one that the set was made from. Changing or removing it voids the draft, and puts the release out of date.
- A release's `left_out` names the shapes that its draft left out, even if they've since been removed.
- `drop` goes by name. A served shape that was removed, added again and then left out has to be named. Text that couldn't be a name is ignored like any other name, there and in `drop_colors`.
- The retouching list goes by background alone, so colors that give an image different sizes don't put a product on it.
- A shape or a color that's removed and added again goes last. If that changes their order, a release no longer counts as up to date, though it keeps serving.
- Releasing the draft that's already being served succeeds and changes nothing, including what an undo goes back to. An older one can't be released again.
- The order of the colors and of the shapes is part of the storefront's body, so a release that only changes that is a step to undo.
- A kept release that an older build saved stays as it is, even if it looks just like the served one. Undoing to it succeeds, and changes only `release` and `released_at`.
- A photo is refused (409 `image_in_use`) if the product's released set has the same `image` at another size.
- An image of the kept release counts as resized if a current photo gives it another size, or if the latest of its submissions since that release was made did, even if that photo has been replaced or removed. Earlier submissions don't count, and new markings at the same size don't stop an undo.
- An undo can bring back a color or a shape that has since been removed.
- An undo to a set that gives one image two sizes, which only an early build could release, gets 409 `mixed_image_sizes` (rule 9).
- An excluded area can't overlap the product's rectangle, since no crop could then be made.
- A product goes with its last photo, unless it has a release. One with no photos can't have a draft (409 `no_photos`).
- The last shape can't be removed (409 `last_shape`). Making it optional gets `last_required_shape`.
- Only `GET /shapes` and the reply to changing the setting show `optional`.
- A shape's ratio is saved in its lowest terms.
- A shape that would be one too many, and whose ratio is too fine as well, gets `ratio_too_fine`.
- A write that gets 500 `unsure` may still take effect, even after a read has shown the old data.
- The server won't start if a name or a token is in both staff lists.
