# Product photo crop approval

This is an HTTP service that works out crops for an online store's product photos. The store shows each photo in several shapes, such as a square and a banner, and every color of a product has to be framed alike.

A retoucher submits the size of each color's image, and marks where the product is in it. The service makes a *draft* with a crop for every color and shape, or says how much background is missing. An art director releases the draft, and the storefront then fetches its pixel coordinates. The service never sees the images themselves.

## Running it

    stet build
    RETOUCHER_TOKENS=rita:example-token-for-rita DIRECTOR_TOKENS=dana:example-token-for-dana tmp/main

Each of those settings is a comma-separated list of `name:token`, and the server won't start if a name or a token is in both. Use long random tokens, and restart to change them. `HOST` (127.0.0.1), `PORT` (8080) and `DATA` (data) say where it listens and saves. For a build to deploy, use `stet release`.

In another terminal, submit a photo of a red boot, draft its crops, release them and fetch them:

    rita='Authorization: Bearer example-token-for-rita'
    dana='Authorization: Bearer example-token-for-dana'

    curl -X PUT 127.0.0.1:8080/products/boot/photos/red -H "$rita" --json '{
      "image": "boot-red-1.jpg", "width": 4000, "height": 3000,
      "product":  {"x": 1700, "y": 1000, "width": 600, "height": 800},
      "baseline": {"x": 1700, "y": 1790, "width": 600, "height": 10},
      "exclude": [{"x": 0, "y": 0, "width": 300, "height": 3000}]}'

    draft=$(curl -s -X POST 127.0.0.1:8080/products/boot/draft -H "$rita" |
      python3 -c 'import json, sys; print(json.load(sys.stdin)["draft"])')
    curl 127.0.0.1:8080/products/boot/release -H "$dana" --json "{\"draft\": \"$draft\"}"
    curl 127.0.0.1:8080/storefront/boot

The last reply has the release's id, the `shapes` that it was made for, and these crops:

    "colors": [{"color": "red", "image": "boot-red-1.jpg", "width": 4000, "height": 3000, "crops": {
      "square": {"x": 1500, "y": 900, "width": 1000, "height": 1000},
      "tall":   {"x": 1625, "y": 788, "width": 750,  "height": 1125},
      "banner": {"x": 500,  "y": 900, "width": 3000, "height": 1000}}}]

## Photos

A product has one photo for each color. Rectangles are in pixels from the image's top left corner, and lie inside the image. `baseline` lies inside `product`, and its lower edge is the line that the product stands on.

`exclude` has areas, such as props, that none of this color's crops may take in. They can't overlap `product`. An area binds only the color that it's submitted with, even on a shared image, so mark a prop for every color.

`image` is your own reference to the file, which colors may share. Give each edited file a new reference and keep the old file, since the released crops still name it, as do those that an undo would bring back.

Submitting or removing a photo voids the product's draft, and leaves the storefront alone. Of two submissions for one color, the later wins, without a warning.

## Shapes

A new server has the shapes `square`, `tall` and `banner`. An art director can add, replace and remove shapes, which voids every draft:

    curl -X PUT 127.0.0.1:8080/shapes/wide -H "$dana" --json '{
      "ratio": {"width": 16, "height": 9}, "baseline": 880,
      "product_area": {"left": 100, "top": 100, "right": 700, "bottom": 950},
      "labels": [{"left": 750, "top": 50, "right": 950, "bottom": 250}]}'

Positions are in thousandths of the crop's width or height. The product is made as large as `product_area` allows, centered between its sides, and stood on `baseline`, which passes through that area. Labels go outside it. Crops are then widened until the product's longer side fills the same share of the crop in every color, to within 1%.

A ratio is saved in its lowest terms, and one of those has to be 25 or less. Otherwise the refusal offers the `nearest` allowed ratio, such as 21:11 for 1200:628. That's the one whose longer side divided by its shorter is closest, turned the same way, with a tie going to the smaller terms. A finer shape that an older build saved keeps working, and can be removed or replaced.

Exact proportions allow only some sizes of crop, so small products can still be widened a lot to match each other, and a draft doesn't say so. At 21:11, five colors that are 255 to 305 pixels tall get crops 319 to 385 tall alone, and 726 to 869 together. At 26:25, five that are 790 to 843 tall get crops up to 1,950 tall, where a square's are about 1,050.

## Missing background

If a crop would run off its image or onto an excluded area, drafting gets a 422 that lists each color that's short:

    {"error": "needs_background", "message": "some photos need more background", "colors": [
      {"color": "red", "image": "boot-red-2.jpg",
       "extend": {"left": 600, "top": 0, "right": 0, "bottom": 0},
       "shapes": [{"shape": "banner", "extend": {"left": 600, "top": 0, "right": 0, "bottom": 0},
                   "retouch": [], "widened_to_match": false, "matched_to": null}]}],
     "left_out": []}

A color's `extend` is the pixels to add on each side, and is enough for every required shape. `retouch` has the parts of excluded areas that have to become background. Mend the image, and submit it with its rectangles moved by `left` and `top`, and the retouched parts no longer excluded. If the leftover pieces would be too many excluded areas, retouch the whole of an area, which is always enough.

`widened_to_match` means that the crop had to grow to match another color's scale. The scale is set by the first color whose product's longer side fills the smallest share of the crop that it would get alone. `matched_to` names that color if this one was widened and is a different color, and is otherwise null. Check the named color's markings first, since one mismarked baseline can make all the other photos short. If they're right, a ratio in smaller terms usually causes less widening.

If any image would be over the size limit with its `extend`, the 422 is `too_large` instead. It lists just those colors, in the product's order, with the `width` and `height` that each image would need in place of its `extend`. Unless a `matched_to` points to a mistake in another color, replace or remove those photos, or change the shapes. Each color is judged alone, so colors that share an image may each have to extend their own copy of it.

`GET /retouching` lists the products for which some shape can't be made, whether or not anyone has drafted them. An entry has those `shapes`, and `is_blocked` says whether one of them is required. Each page is worked out from the current photos. Passing over 10,000 five-color products takes about 20 ms with the starting shapes, and about a second with 20 shapes at 26:25.

## Optional shapes

Every shape is required until an art director makes it optional. A product can then go live without it, and gain it in a later release:

    curl -X PUT 127.0.0.1:8080/shapes/banner/optional -H "$dana" --json '{"optional": true}'

A draft has every required shape, and each optional one that can be made for every color. The others are in its `left_out`, in the shapes' order. Each entry has the `shape`, and a `reason` and `colors` that are the `error` and `colors` that drafting would give if that were the only shape. So an image near the size limit may not have room for all that one reply asks. A 422 goes by the required shapes, and has `left_out` for the optional ones.

Changing the setting only affects a set that left that shape out: its draft is void, or its release is out of date, for as long as the shape is required. Replacing a shape's layout keeps the setting, and removing the shape forgets it. Only `GET /shapes` and the reply to changing the setting show it.

## Releasing and undoing

An art director releases a draft by its id, as in `{"draft": id}`, and all of the product's colors switch together. Sending the id that's already being served succeeds and changes nothing. The set that a release replaces is kept, and is the `previous` one in the product's status.

To go back to it, an art director sends an undo that names the release that's being served, as in `{"release": id}`. The storefront then gets the earlier body again, and the status shows its first `released_by` and `released_at`. That set goes by the markings and layouts that it was made from. The photos, the shapes and any draft stay as they are, so a bad photo still has to be replaced.

Only one step is kept, so `previous` is null after an undo, and the set that was undone needs a new draft to be released again. A release that leaves the storefront's body the same, apart from `release` and `released_at`, is served under its own id but leaves `previous` alone. So running a release script twice doesn't use up the undo.

**Losing a shape or a color.** A release or an undo is refused if it would take a color or a current shape off the storefront without naming it. The refusal lists all that would go, in the shapes' order or the served colors' order. Name them in the body, as in `{"draft": id, "drop": ["banner"], "drop_colors": ["blue"]}`, where other names are ignored. A shape also has to be optional.

**Resized images.** An undo is refused if one of the earlier release's images now has another size, since its crops could be wrong. That's so if a current photo gives the image another size, or if the latest of its submissions since that release did, even if that photo has been replaced or removed. The refusal's `images` has each such `image` once, in the order of that release's colors, with the `width` and `height` that it had. Put each file back and submit it at that size, and replace or remove any photo that disagrees.

## Routes

An art director may also do all that a retoucher may.

| Route | Who | What it does |
|-|-|-|
| `PUT /products/:product/photos/:color` | Retoucher | Adds (201) or replaces (200) a color's photo |
| `DELETE /products/:product/photos/:color` | Retoucher | Removes a color |
| `GET /products`, `GET /products/:product` | Retoucher | Shows the colors, the draft's id, whether the release is up to date, the shapes that it left out, and the `previous` one |
| `GET /retouching` | Retoucher | Lists the products that lack background |
| `POST /products/:product/draft` | Retoucher | Works out the crops (201), returns the draft that still stands (200), or explains what's missing (422) |
| `GET /drafts`, `GET /products/:product/draft` | Retoucher | Shows the drafts that await release |
| `GET /shapes` | Retoucher | Lists the shapes, and whether each is `optional` |
| `PUT /shapes/:name`, `DELETE /shapes/:name` | Art director | Adds, replaces or removes a shape |
| `PUT /shapes/:name/optional` | Art director | Makes a shape optional, or required again |
| `POST /products/:product/release` | Art director | Releases the draft that the body names |
| `POST /products/:product/undo` | Art director | Goes back from the release that the body names to the `previous` one |
| `GET /storefront/:product` | Anyone | Returns the released crops of every color, or 404 if there are none |
| `GET /healthz` | Anyone | Says that the server is up |

`GET /products`, `GET /drafts` and `GET /retouching` return a page at a time. A page has up to 50 entries, unless `limit` asks for 1 to 200, and any other `limit` gets 400. Pass a page's `next` as `from` to get the one after it. On the last page, `next` is null.

A script on any site may read the storefront's reply, whether a release or the 404, since both carry `Access-Control-Allow-Origin: *`. No other route allows that.

## Refusals

An error's body is `{"error": code, "message": text}`, and some have more fields. A request that gets a 4xx changes nothing. If several rows apply to a release or an undo, the first is the reply.

| Refusal | Of | When |
|-|-|-|
| 400 `odd_path` | Any request | The path has an encoded slash, `%2F` |
| 401, 403 | A staff route | The token isn't known, or the route is for art directors |
| 400 | Any request | The body or the query is malformed, or is over a limit that has no code below |
| 404 | Any request | There's no such product, color or shape, no draft to show, or no release to serve or undo |
| 409 `image_in_use` | A photo | The product's released set has the same `image` at another size |
| 409 `too_many_colors`, `too_many_shapes` | A photo, a shape | It would be one more than the limit |
| 422 `ratio_too_fine` | A shape | Both of the ratio's lowest terms are over 25 |
| 409 `last_shape` | Removing a shape | It's the only shape |
| 409 `last_required_shape` | Removing a shape, or making it optional | No other shape is required |
| 409 `no_photos` | Drafting | The product has a release, but no photos |
| 409 `void_draft` | A release | The id isn't that of the product's current draft |
| 409 `not_serving` | An undo | The id isn't the one that's being served |
| 409 `nothing_to_undo` | An undo | No earlier release is kept |
| 409 `mixed_image_sizes` | Drafting, a release, an undo | Two colors give one image different sizes. Only an early build could save such a draft or release |
| 422 `needs_background`, `too_large` | Drafting | A required shape can't be made |
| 409 `image_resized` | An undo | The earlier release's `images` have been resized |
| 409 `would_drop_shapes` | A release, an undo | The listed `shapes` would go, and aren't all optional and named in `drop` |
| 409 `would_drop_colors` | A release, an undo | The listed `colors` would go, and aren't all named in `drop_colors` |
| 500 `unsure` | Any write | It isn't known whether the write was saved. It may still take effect, even after a read has shown the old data |

## Limits

- A name of a product, a color or a shape is 1 to 64 of `a-z`, `0-9`, `-` and `_`. A path with any other name gets 404, unless it has `%2F`.
- An image's side is at most 100,000 pixels, and its `image` is at most 1,000 bytes.
- A photo has up to 50 excluded areas, and a product has up to 100 colors.
- There are up to 20 shapes, with 10 labels each and ratio terms up to 10,000.
- A request's body is at most 64 KiB, and a larger one gets 413.

## What's checked

**These are proved** of the calculation and of the actions behind the routes, trusting the libraries that store the data and send the replies:
- Every crop is inside its image and has exactly its shape's proportions. It shows the whole product, centered and on the baseline to within a pixel, and clear of the labels and of its color's excluded areas. The colors' scales match to within 1%, and no such crops show a product larger.
- A draft is refused for background, or leaves out an optional shape, only if no such crops exist. A product's entry in the retouching list has just the shapes for which they don't.
- A color's `extend` and `retouch` are enough for the shapes that asked for them, and a pixel less isn't. Each such request fits within the limits, and `too_large` lists just the colors for which it wouldn't. A `matched_to` names the color that set the scale.
- Changing a photo voids the draft. Only an art director can release one, and only whole, with the current photos and every required shape, and with one size for each image.
- The storefront gets exactly the released crops, each under its own color and shape, and nothing that hasn't been released.
- A live product loses no color and no current shape that wasn't named.
- A release that changes the storefront keeps the set that it replaces, and any other leaves the kept one alone. An undo serves exactly that set, and touches no photo, shape, draft or other product.
- A well-formed release or undo is refused only for a reason that's given above, and then changes nothing. An undo is refused for each resized image that was noticed, but it's only tested that none is missed or forgotten.
- Only an art director changes the shapes, one of them is always required, and no new ratio is too fine. `nearest` is the closest that's allowed.

**These are checked as the server runs:** that a photo's markings and a shape's layout make sense, that saved crops are still sound as they're read, and that each change keeps the store's rules.

**These are only tested:**
- The staff routes pass each request to the right action and send back its answer. Random sequences of requests are compared with a plain model.
- Refusals have the right codes and come in the right order. The rest of each reply is right too, such as the order of a list, the lost shapes and colors, the paging, a product's status, and each shape's own `extend` and `widened_to_match`.
- A photo that resizes a served image is refused, and putting back what `image_resized` lists ends that refusal. An undone set can't be released again by its id.
- Tokens get the right role, only the storefront shows data without one, and only its replies carry the header for other sites.
- Crashes, disk faults and simultaneous requests don't mix two sets, or lose a release or an undo that was acknowledged.
- Data that older builds saved still opens, with the same drafts, releases and `previous`.
- The limits have the values above, and the built server handles the largest product that they allow. An accepted ratio keeps the crops of ordinary photos an ordinary size.
