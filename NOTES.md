# Notes

## Open questions
None.

## Rules that must always hold
1. Every crop stays inside its image, has exactly its shape's proportions, and shows the whole product clear of the labels. It shows none of the areas that were excluded for its color when it was made.
2. In each shape, all colors of a product have a matching scale and stand in the same place.
3. When a refusal or an entry in `left_out` asks for more background, it's really needed, adding that much is enough, and the extended image is never too large to submit. This holds of each request alone, and not of a reply's sum.
4. Replacing a photo voids the draft, and a void draft is never released.
5. The storefront gets only what an art director released, and keeps getting it until an art director releases or undoes that product. All of its colors then switch together.
6. A name picks one shape, or one color of a product, and the storefront gets each crop under the names that it was made for.
7. A release gives each of its images one size.
8. No shape is added or replaced with a ratio whose lowest terms are both over 25, and a ratio that's offered as `nearest` is accepted.
9. Only the storefront's reply is open to scripts on other sites.
10. At least one shape is required, and no set is released without a shape that's required at that moment. A draft leaves a shape out only if it's optional and really can't be made, and then for every color.
11. Neither a release nor an undo costs a live product a color or a shape that an art director didn't name, in `drop_colors` or `drop`. A shape also has to be optional, but one that has been removed needs no naming.
12. An undo serves exactly the set that was served before the last release that changed the storefront's colors, images, crops or shapes, or changes nothing.
13. Putting back each image that an `image_resized` lists, at the size given and with no photo disagreeing, is enough to end that refusal.

## Other rules
The owner decided these:
- A photo that's too tight to center its product needs more background, even if a lopsided crop would fit.
- Rounding always goes the same way, so a photo can be asked for one more pixel when its mirror image wouldn't be.
- A released set keeps the shapes and labels that it was approved for, so the storefront has to take its label positions from the set.
- A set can't be taken down. It can only be replaced by another release, or by undoing it.
- An undo isn't a release, for rule 10. So it may go back to a set without a required shape, if the served set lacks it too.
- A photo that resizes an image of the kept release is accepted, and it's the undo that's refused. Neither new markings nor a file that's overwritten at the same size stops an undo.
- An `image` names a file only within its product. If a file shows two products and is resized for one, nothing notices that the other's released crops are now wrong.

These fill in the details:
- Submitting a photo voids the draft even if nothing in it changed.
- A draft that a change of shapes voided stands again if the shapes are put back exactly as they were, in the same order, and any that it left out are optional. It can't once a newer draft was made.
- A shape that was left out still counts as one that the set was made from. Changing or removing it voids the draft and puts the release out of date, and the release's `left_out` still names it.
- A shape or a color that's removed and added again goes last. If that changes their order, the release is out of date, and releasing the new order is a step to undo.
- `drop` goes by name. A served shape that was removed, added again and then left out has to be named. Text that couldn't be a name is ignored like any other name, there and in `drop_colors`.
- An undo can bring back a color or a shape that has since been removed.
- The retouching list goes by background alone, so colors that give an image different sizes don't put a product on it.
- A product goes with its last photo, unless it has a release.
- A shape that would be one too many, and whose ratio is too fine as well, gets `ratio_too_fine`.
