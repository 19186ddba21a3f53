# Product photo crop approval

An HTTP service that works out crops for product photos. Retouchers submit each color's image size and markings. The service finds crops that frame every color alike in each storefront shape, or says how much background is missing. An art director releases the set, and the storefront fetches its pixel coordinates. The service never sees the images themselves.

## Running it

    stet build
    RETOUCHER_TOKENS=rita:example-token-for-rita DIRECTOR_TOKENS=dana:example-token-for-dana tmp/main

For a build to deploy, use `stet release`. Each of those settings is a comma-separated list of `name:token`. Use long random tokens, and restart to change them. `HOST` (127.0.0.1), `PORT` (8080) and `DATA` (data) say where it listens and saves.

    rita='Authorization: Bearer example-token-for-rita'
    dana='Authorization: Bearer example-token-for-dana'

    curl -X PUT 127.0.0.1:8080/products/boot/photos/red -H "$rita" --json '{
      "image": "boot-red-1.jpg", "width": 4000, "height": 3000,
      "product":  {"x": 1700, "y": 1000, "width": 600, "height": 800},
      "baseline": {"x": 1700, "y": 1790, "width": 600, "height": 10},
      "exclude": [{"x": 0, "y": 0, "width": 300, "height": 3000}]}'

    draft=$(curl -s -X POST 127.0.0.1:8080/products/boot/draft -H "$rita" |
      python3 -c 'import json, sys; print(json.load(sys.stdin)["draft"])')
    curl 127.0.0.1:8080/products/boot/release -H "$dana" --json "{\"draft\": \"$draft\"}"
    curl 127.0.0.1:8080/storefront/boot

The last reply has the release's id, the `shapes` that it was made for, and:

    "colors": [{"color": "red", "image": "boot-red-1.jpg", "width": 4000, "height": 3000, "crops": {
      "square": {"x": 1500, "y": 900, "width": 1000, "height": 1000},
      "tall":   {"x": 1625, "y": 788, "width": 750,  "height": 1125},
      "banner": {"x": 500,  "y": 900, "width": 3000, "height": 1000}}}]

## Going live without a banner

Every shape is required until an art director makes it optional. This bag is too near its image's left edge for a banner, but it gets a draft with the other two shapes:

    curl -X PUT 127.0.0.1:8080/shapes/banner/optional -H "$dana" --json '{"optional": true}'

    curl -X PUT 127.0.0.1:8080/products/bag/photos/blue -H "$rita" --json '{
      "image": "bag-blue-1.jpg", "width": 4000, "height": 3000,
      "product":  {"x": 600, "y": 1000, "width": 600, "height": 800},
      "baseline": {"x": 600, "y": 1790, "width": 600, "height": 10}}'
    curl -X POST 127.0.0.1:8080/products/bag/draft -H "$rita"

The draft says what's missing, and why:

    "left_out": [{"reason": "needs_background", "shape": "banner", "colors": [
      {"color": "blue", "image": "bag-blue-1.jpg",
       "extend": {"left": 600, "top": 0, "right": 0, "bottom": 0}, "shapes": […]}]}]

Release it as usual. The storefront gets `square` and `tall`, and the bag stays on the retouching list:

    draft_bag() {
      curl -s -X POST 127.0.0.1:8080/products/bag/draft -H "$rita" |
        python3 -c 'import json, sys; print(json.load(sys.stdin)["draft"])'
    }
    curl 127.0.0.1:8080/products/bag/release -H "$dana" --json "{\"draft\": \"$(draft_bag)\"}"
    curl 127.0.0.1:8080/retouching -H "$rita"

    {"products": [{"product": "bag", "shapes": ["banner"], "is_blocked": false}], "next": null}

To add the banner later, submit the image with those 600 pixels added, and draft and release again:

    curl -X PUT 127.0.0.1:8080/products/bag/photos/blue -H "$rita" --json '{
      "image": "bag-blue-2.jpg", "width": 4600, "height": 3000,
      "product":  {"x": 1200, "y": 1000, "width": 600, "height": 800},
      "baseline": {"x": 1200, "y": 1790, "width": 600, "height": 10}}'
    curl 127.0.0.1:8080/products/bag/release -H "$dana" --json "{\"draft\": \"$(draft_bag)\"}"

If a later photo would cost the bag its banner, that release gets 409 `would_drop_shapes`, until its body also has `"drop": ["banner"]`.

## Taking a color off

Removing a color's photo leaves the storefront alone. The next release would take that color off, so it gets a 409, which changes nothing and leaves the draft standing:

    {"error": "would_drop_colors", "message": "colors that are being served would go, so name them all in drop_colors",
     "colors": ["blue"]}

`colors` has all that would go, in the served order. The release goes through once its body names each of them, as in `{"draft": id, "drop_colors": ["blue"]}`, where other names are ignored. This refusal comes after every other. An undo gets it too, for the colors that the undone release added. A color that comes back needn't be named.

## Undoing a release

Say that the boot is released again, with a bad photo:

    curl -X PUT 127.0.0.1:8080/products/boot/photos/red -H "$rita" --json '{
      "image": "boot-red-bad.jpg", "width": 4000, "height": 3000,
      "product":  {"x": 1800, "y": 1000, "width": 600, "height": 800},
      "baseline": {"x": 1800, "y": 1790, "width": 600, "height": 10}}'
    bad=$(curl -s -X POST 127.0.0.1:8080/products/boot/draft -H "$rita" |
      python3 -c 'import json, sys; print(json.load(sys.stdin)["draft"])')
    curl 127.0.0.1:8080/products/boot/release -H "$dana" --json "{\"draft\": \"$bad\"}"

In `GET /products/boot`, `status.release.previous` is now the first release's id. An art director goes back to it by naming the release that's being served:

    curl 127.0.0.1:8080/products/boot/undo -H "$dana" --json "{\"release\": \"$bad\"}"

The reply and the storefront have the first release's body again, with `boot-red-1.jpg`, even if photos or layouts have changed since. The status shows that release, with its first `released_by` and `released_at`. The photos, the shapes and any draft stay as they are, so the bad photo still has to be replaced.

Only one step is kept, so `previous` is then null until a release next changes the storefront. The set that was undone can't be released again by its id.

A release that leaves the storefront's body the same, apart from `release` and `released_at`, isn't a step. It succeeds and is served under its own id, but `previous` stays as it was, even if that's null. So running a release script twice doesn't use up the undo.

An undo that's refused changes nothing. The first of these that applies is the reply:

| Refusal | When |
|-|-|
| 401, 403 | The caller isn't an art director |
| 400 | The body is malformed, such as one with no `release` |
| 404 | The product has no release |
| 409 `not_serving` | The id isn't the one that's being served |
| 409 `nothing_to_undo` | No earlier release is kept |
| 409 `mixed_image_sizes` | The earlier release gives an image two sizes, which only an early build allowed |
| 409 `image_resized` | Some of the earlier release's images have been resized since it was made, so its crops could be wrong. They're listed in `images` (below) |
| 409 `would_drop_shapes` | The earlier release lacks current shapes that are being served, which are listed in `shapes`. The undo goes through once each is optional and is named in the body, as in `{"release": id, "drop": ["banner"]}` |
| 409 `would_drop_colors` | The earlier release lacks colors that are being served, which are listed in `colors`. The undo goes through once each is named in the body, as in `{"release": id, "drop_colors": ["green"]}` |

An image stops an undo if a current photo gives it another size, or if the latest of its submissions since the earlier release was made did, even if that photo has been replaced or removed. Apart from current photos, nothing that was submitted before that release counts.

An `image_resized` lists each such image, once, in the order of the earlier release's colors, and at that release's size. To end the refusal, put each file back and submit it at that size, and replace or remove any photo that disagrees.

    {"error": "image_resized", "message": "an image of the earlier release has since been submitted at another size",
     "images": [{"image": "boot-red-1.jpg", "width": 4000, "height": 3000}]}

## Routes

An art director may also do all that a retoucher may. Errors are `{"error": code, "message": text}`. Lists take `limit`, and `from`, which is the last page's `next`.

| Route | Who | What it does |
|-|-|-|
| `PUT /products/:product/photos/:color` | Retoucher | Adds or replaces a color's photo, which voids the product's draft |
| `DELETE /products/:product/photos/:color` | Retoucher | Removes a color, which voids the draft |
| `GET /products`, `GET /products/:product` | Retoucher | Shows the colors, the draft's id, whether the release is up to date, the shapes that it left out, and the `previous` one that's kept |
| `GET /retouching` | Retoucher | Lists the products for which some shape can't be made, whether or not anyone has drafted them |
| `POST /products/:product/draft` | Retoucher | Works out the crops (201), returns the draft that still stands (200), or explains what's missing (422) |
| `GET /drafts`, `GET /products/:product/draft` | Retoucher | Shows the drafts that await release |
| `GET /shapes` | Retoucher | Lists the shapes, and whether each is `optional` |
| `PUT /shapes/:name`, `DELETE /shapes/:name` | Art director | Changes the shapes, which voids every draft |
| `PUT /shapes/:name/optional` | Art director | Makes a shape optional, or required again |
| `POST /products/:product/release` | Art director | Releases the draft that the body names, or gives 409 `void_draft`, `would_drop_shapes` or `would_drop_colors` |
| `POST /products/:product/undo` | Art director | Goes back from the release that the body names to the `previous` one |
| `GET /storefront/:product` | Anyone | Returns the released crops of every color, in each shape that was made |
| `GET /healthz` | Anyone | Says that the server is up |

A script on any site may read the storefront's reply, whether a release or the 404, since both carry `Access-Control-Allow-Origin: *`. No other route allows that.

**Photos.** Rectangles are in pixels from the image's top left corner. `baseline` lies inside `product`, and its lower edge is the line that the product stands on. `image` is your own reference to the file. Give each edited file a new one and keep the old file, since the released crops still name it, as do those that an undo would bring back. Colors may share an image, but there's no draft (409 `mixed_image_sizes`) while they give it different sizes. Of two submissions for one color, the later wins, without a warning.

None of a color's crops takes in any of its `exclude`. An excluded area binds only the color that it's submitted with, even on a shared image, so mark a prop for every color. A released set, even one that an undo brings back, goes by the markings that it was made from.

**Shapes.** A new server has `square`, `tall` and `banner`. Positions are in thousandths of the crop's width or height. The product is made as large as `product_area` allows, centered between its sides, and stood on `baseline`. Labels go outside that area.

    curl -X PUT 127.0.0.1:8080/shapes/wide -H "$dana" --json '{
      "ratio": {"width": 16, "height": 9}, "baseline": 880,
      "product_area": {"left": 100, "top": 100, "right": 700, "bottom": 950},
      "labels": [{"left": 750, "top": 50, "right": 950, "bottom": 250}]}'

**Ratios.** One of a ratio's terms has to be 25 or less, once it's in lowest terms. Otherwise saving the shape gets 422 `ratio_too_fine`, and changes nothing. The reply's `nearest` is the allowed ratio whose longer side divided by its shorter is closest, turned the same way, with a tie going to the smaller terms. For 1200:628, it's:

    {"error": "ratio_too_fine", "message": "in its lowest terms, a ratio must have a term of 25 or less",
     "nearest": {"width": 21, "height": 11}}

Exact proportions allow only some sizes of crop, so small products can still be widened a lot under this limit to match each other, and a draft doesn't say so. At 21:11 that can be to over twice their crop's height: five colors that are 255 to 305 pixels tall get crops 319 to 385 tall alone, and 726 to 869 together. At 26:25, five that are 790 to 843 tall get crops up to 1,950 tall, where a square's are about 1,050. A finer shape that's already saved keeps working, and can be removed, or replaced by one within the limit.

**Optional shapes.** A new shape is required. Replacing its layout keeps the setting, and removing it forgets it. Making the last required shape optional, or removing it, gets 409 `last_required_shape`.

A draft has every required shape, and each optional one that can be made for every color. The others are in `left_out`, in the shapes' order, where `reason` and `colors` are the `error` and `colors` that drafting would give if that were the only shape. A 422 goes by the required shapes, and has `left_out` for the optional ones. Changing the setting only affects a set that left that shape out: its draft is void, or its release is out of date, for as long as the shape is required.

If a draft leaves out shapes that the storefront has for that product, its release has to name them all in `drop`, where other names are ignored. Otherwise it gets 409 `would_drop_shapes`, which lists them in `shapes`, and the draft still stands.

An entry in the retouching list has the `shapes` that can't be made, and `is_blocked` if one of them is required. Each page is worked out from the photos when it's asked for. Passing over 10,000 five-color products takes about 20 ms with the starting shapes, and about a second with 20 shapes at 26:25.

**Missing background.** A 422 `needs_background` lists each color that's short. Its `extend` is the pixels to add on each side, and is enough for every required shape. `retouch` has the parts of excluded areas that have to become background. Mend the image, and submit it with its rectangles moved by `left` and `top`, and the retouched parts no longer excluded. If the leftover pieces would pass the limit of 50 excluded areas, retouch the whole of an area, which is always enough.

    {"error": "needs_background", "message": "some photos need more background", "colors": [
      {"color": "red", "image": "boot-red-2.jpg",
       "extend": {"left": 600, "top": 0, "right": 400, "bottom": 0},
       "shapes": [{"shape": "banner", "extend": {"left": 600, "top": 0, "right": 400, "bottom": 0},
                   "retouch": [], "widened_to_match": false, "matched_to": null}]}]}

`widened_to_match` means that the crop had to grow to match another color's scale. A shape's scale is set by the color whose product's longer side fills the smallest share of the crop that it would get alone, with a tie going to the product's first such color. `matched_to` names that color if this one was widened and is a different color, and is otherwise null. Check the named color's markings first, since a mismarked baseline on one photo can make all the others short. If they're right, a ratio in smaller terms usually causes less widening.

**Too large.** If any color's image, with its `extend`, would have a side over 100,000 pixels, the 422 is `too_large` instead. It lists just those colors, in the product's order, with the size that each image would need, and the `shapes` that it would have in a `needs_background`. If one of those has a `matched_to`, check that color's markings first, since the listed photo may be fine. Otherwise replace or remove the listed photos, or change the shapes. Each color is judged alone, so colors that share an image may each have to extend their own copy of it. Each entry in `left_out` is judged alone too, so an image near the limit may not have room for all that one reply asks.

    {"error": "too_large", "message": "some images would be too large with the background that they need",
     "colors": [{"color": "red", "image": "rug-red-1.jpg", "width": 112500, "height": 60000,
                 "shapes": [{"shape": "banner", "extend": {"left": 26250, "top": 0, "right": 26250, "bottom": 0},
                             "retouch": [], "widened_to_match": false, "matched_to": null}]}]}

**Limits.** An image's side is at most 100,000 pixels, with 50 excluded areas. An `image` has at most 1,000 bytes. A product has up to 100 colors. There are up to 20 shapes, with 10 labels each and ratio terms up to 10,000, of which the shorter is at most 25 in lowest terms. Names are 1 to 64 of `a-z`, `0-9`, `-` and `_`, and a path with any other name gets 404.

## What's checked

**Proved, for every set of crops,** going by the markings and the shapes that it was made from:
- It has a crop for each of its colors in each of its shapes, and no two colors or shapes have the same name.
- Each crop is inside its image, takes in none of its color's excluded areas, and has exactly its shape's proportions.
- Each crop shows the whole product, and none of its shape's labels covers any of it.
- The product is wholly inside the product area. It's centered between its sides to the nearest pixel, with a tie putting it to the right, and stands on the baseline or less than a pixel above it.
- In each shape, the product's longer side fills the same share of the crop in every color, to within 1%.

**Proved of the calculation:**
- Choosing the crops' sizes always ends with an answer.
- No other crops that meet the rules above show any color's product larger.
- It finds no set only if, in some required shape, no crops at all meet those rules. A set has each shape that can be made, in order, and leaves one out only if no crops at all meet those rules in it.
- Every shape's ratio is in its lowest terms.
- The ratio that's offered as `nearest` is within the limits, in lowest terms and turned the same way. No allowed ratio is closer, or as close in smaller terms.

**Proved of missing background:**
- A `needs_background` lists at least one color. It lists just those whose photos are short, in some required shape, at every size that fits and matches the other colors.
- Once the photos are mended, a set can be made if each listed color has gained its `extend` and has none of its `retouch` excluded. It can't if a pixel of either is missing. Mending means growing the canvas and excluding less, with the product and its baseline moved along. Colors that still share an image have to agree on its size.
- Each color that's asked for background can be mended within a photo's limits on its sides and its excluded areas.
- A `too_large` lists at least one color. It lists just those that can't be mended within the limits, each with the size that its `extend` would give, and the `shapes` that a `needs_background` would.
- A `matched_to` names the color that sets that shape's scale, just if the entry says `widened_to_match` and is for another color.
- A draft's `left_out`, or a 422's, has just the optional shapes that can't be made, in order. The points above hold of each entry, with its shape as the only one.
- Once the photos are mended as a `needs_background` entry asks, its shape can be made, and so can each shape that could before. A draft still needs every required shape.
- A product's entry for the retouching list has just the shapes that can't be made, in order, and is blocked just if one is required. It has no entry if there are none.

**Proved of every change to the data,** trusting the store's library, and checked at run time too:
- No two shapes get the same name.
- No shape is added or replaced with a ratio that's too fine.
- At least one shape is required, and a shape that's removed leaves no setting behind.
- A change to a product's photos leaves it with no draft.
- A new draft is made from the current photos and shapes, and leaves out only optional shapes.
- Only a caller with the art director's role changes the shapes, which of them are optional, or a release.
- A live product always has a release. Only two things can replace it: the whole of a draft whose photos and shapes are still current, or exactly the release that's kept for an undo.
- The release that a new one replaces is kept for an undo, unless the storefront's reply is the same for both, apart from `release` and `released_at`. After an undo none is kept. Nothing else replaces, removes or alters a kept release.
- A new release has every shape that's required at that moment. An undo keeps each required shape that was being served, though its layout may be an older one.
- A new release, or one that an undo brings back, gives each of its images one size, even if several colors share it.

**Proved of each action,** once a route has called it:
- A photo is saved unless it's one color too many, or is found to resize an image that's being served. It replaces any photo of that color, so no color is there twice. Saving or removing one always removes the draft, and leaves the other colors, the other products and every release alone.
- An art director can save a shape within the limits, or remove one if another is required, and the other shapes and their settings stay. A ratio that's too fine is refused with the nearest one, and changes nothing.
- An art director can make any shape required, or make it optional if another is required. That changes nothing else.
- Drafting a product that has photos, with one size for each image, gives the tightest set if every required shape can be made. Otherwise it changes nothing and gives the background that's missing or the images that would be too large. Each draft gets a new id from the store's library, which is trusted not to repeat one.
- An art director can release a new draft just when it's current, it gives each image one size, `drop` names each served shape that it leaves out, and `drop_colors` names each served color that it lacks. That leaves the other products' releases alone. Sending the draft that's being served succeeds and changes nothing, and a refused release changes nothing either.
- An undo serves exactly the kept release, and changes no photo, shape, draft or other product. If it's refused, it changes nothing.
- An art director can undo the served release just when all of these hold:
  - An earlier release is kept, and gives each of its images one size.
  - No current photo gives one of those images another size, and none of them is remembered as resized.
  - Each current shape that the storefront would lose is optional, and is named in `drop`.
  - Each color that it would lose is named in `drop_colors`.
- An `image_resized` lists at least one image. It lists just those of the kept release that are remembered as resized, or that a current photo gives another size, each at that release's size.
- An undo shouldn't bring back an image that has been resized since its release was made, but only part of that is proved. A resize that's found while its release is the kept one is remembered, even if that photo is replaced or removed, until the image is submitted at its old size. It isn't proved that drafting or changing the shapes can't forget it.
- A release or an undo never costs a live product a shape, unless that shape is in `drop` or has been removed. Nor does it cost it a color that isn't in `drop_colors`.

**Proved of the storefront's reply,** trusting the library to send what the handler returns:
- It's a 404 if the product has no release.
- Otherwise, unless the store can't be read, it has that release's shapes and each of its colors, with that color's own image, and its own crop under each shape's name. Its JSON reads back as the same reply.
- Neither the reply nor the 404 depends on photos, drafts or shapes that haven't been released. Nothing is proved about how long they take.
- No other route is marked as open to scripts on other sites.

**Checked at run time:** a photo's markings and a shape's layout make sense, or the request gets 400. A saved set is tested against the first list above as it's read.

**Only tested:**
- The staff routes pass each request to the right action, and send back its answer, including the JSON of each 422 and of `left_out`. Random sequences of requests are compared with a plain model.
- The replies that show a draft, or confirm a release or an undo, have the right set. The code that lays it out is proved, as the storefront's is.
- The order of the colors in a 422 or in `left_out`, and that none is listed twice.
- The `shapes` of a `would_drop_shapes`, the `colors` of a `would_drop_colors`, a status's `left_out` and `previous`, the codes of an undo's refusals, the order in which refusals come, and the retouching list's paging.
- The order of an `image_resized`'s `images`, that none is listed twice, and that putting them all back ends the refusal.
- A `needs_background`'s list of shapes for a color, each one's own `extend`, and `widened_to_match`.
- An accepted ratio keeps the crops of ordinary photos an ordinary size.
- Data that was saved with a finer ratio still opens, drafts, releases and serves. So does data from before optional shapes, or from before undo. A kept release that an older build saved is still the `previous` one.
- A set that was undone can't be released again by its id.
- Finding that a photo resizes a served or kept image as it's saved, and the values of the limits.
- Tokens get the right role, and only the storefront's route shows anything without one.
- The storefront's replies carry `Access-Control-Allow-Origin`, and no other route's do.
- Crashes, disk faults and simultaneous requests don't mix two sets or lose an acknowledged release or undo.
- The built server handles the largest product that the limits allow.
