# Reviews

## 2027-01-07, a second look (22a21fc)

No new bug. The code hasn't changed since the review below, so its bug and its questions are still open. The photos are as they are there, unless these say otherwise.

### For the owner to decide

An owner could have wanted each of these, but it could hurt. I saw each one.

1. **Small products are widened more than README.md's "somewhat", even at the 21:11 that's offered as `nearest`.** Add a 21:11 shape with `square`'s area and baseline. Submit five colors, 200 wide and 255, 258, 261, 264 and 305 tall. Alone, each gets a crop 319 to 385 tall. Together they get 726 to 869, so the product fills 35% of the height instead of 80%, and the draft doesn't mention it. On 1200 by 900 images (at x 500, standing at y 700), each drafts alone, but together all five are asked for background. In 200 random ten-color products, 250 to 400 tall, the median was 47% at 21:11 and 57% at 16:9. Products 600 to 900 tall were hardly affected at those ratios, and nor were the starting shapes. Should a draft say when it's been widened?
2. **`too_large` can name only the good photo.** A `red` that's 12000 by 8000, with a product 1500 by 2000 at x 5250, y 3000, drafts alone. Add a `blue` whose baseline is marked by mistake at the product's top (y 1000, 10 tall). The 422 lists just `red`, as needing 117,261 by 39,090, and README.md says to replace or remove it. Nothing points to `blue`. A `needs_background` at least has `widened_to_match`, though not which color it matched. Should both name the color that set the scale?
3. **An excluded area binds only the color that it was submitted with.** `red` and `blue` share a 6000 by 3000 image, at x 1700 and x 2700. Only `red` excludes a prop, 100 by 100 at x 4000, y 1200. `blue` is released with a `banner` from x 1500 to 4500, which shows the prop. That lets colors exclude each other's product, but README.md says "No crop takes in any of `exclude`". Should it say to mark a prop for every color?
4. **Of two retouchers on one color, the later wins without a warning.** One excludes a prop, 100 by 100 at x 600, y 1200. The other then sends the older markings, and gets 200, even with an `If-Match` that matches nothing. The next release's `banner` shows the prop. Should a photo be able to name the one that it replaces?
5. **A release can take a live color off without a warning,** as an undo can (3, below). Release `red` and `blue`, have a retoucher remove `blue`, and draft and release. Neither reply mentions that `blue` is lost, though a lost shape would have to be named in `drop`.

Two small gaps in the documents:
- README.md's limits leave out that an `image` is at most 1,000 bytes, which a signed URL could pass. The 400 does say so.
- NOTES.md says that a void draft stands again once the shapes are put back. It doesn't if the product was drafted again in between, and there's then no draft.

### What I tried

- The build from `stet release`, which the next five points used too. It refuses bad markings and layouts.
- Doing just what 1,381 random `needs_background` replies asked, with overlapping and repeated excluded areas. Each product then drafted. The order of the colors, and the `extend` and `widened_to_match` of all 9,638 shapes listed, agreed with the crops.
- Stopping the server 100 times (80 by SIGKILL) while eight callers made about 25,000 releases and 10,000 undos. No acknowledged one was lost, and `previous` was always right.
- Running into limits on file size and on memory. Writes got 507, the storefront kept serving, and the data opened again.
- Going back to the build from before undo. It won't start while a release is kept, and the undo still works afterward.
- Paging each list while rows came and went, including the cursor's own, and across restarts. With 100,000 five-color products, passing over them all for the retouching list took 0.13 s, or 3.4 s with 20 shapes, and releases didn't wait for it.
- The storefront with HEAD, a preflight, a stale token, cookies, query strings, and range and caching headers.
- Malformed and repeated entries in the staff lists, and an idempotency key used again after an undo, after a demotion, on another product and with a 113 KB reply.
- README.md's `curl` examples, run in order.

## 2027-01-07, after undo (83bbac0)

One minor bug. Unless they say otherwise, the photos below are 4000 by 3000, with a product 600 by 800 at x 1700, y 1000, on a new server.

### Bug: an undo goes back to an image that was last submitted at another size

Input:
1. Submit a boot's `red` as `one.jpg`.
2. Submit its `blue` as `one.jpg` too, but 2000 by 1500, with a product 300 by 400 at x 850, y 500. Remove `blue`.
3. Draft and release (A).
4. Submit `red` as `two.jpg`, and draft and release (B).
5. Undo B.

Right answer: 409 `image_resized`. README.md gives that if one of the earlier release's images "was last submitted at another size", and NOTES.md adds "even if that photo has since been replaced or removed".

What it did: 200. The storefront got `one.jpg` as 4000 by 3000, with a `square` from x 1500 to 2500, though the file was last said to be 2000 wide.

It's minor, since step 3 had already served those crops, also without a warning. If the owner means only a resize since the release, as the open question in NOTES.md suggests, then those two sentences are what's wrong.

### For the owner to decide

Each of these is as the documents say, but could hurt. I saw each one.

1. **Releasing an unchanged set uses up the undo.** Release a good photo and then a bad one. Draft and release once more with nothing changed, as a script that's run twice would. An undo now gets 200 and still serves the bad photo, and the good set is gone. Should an identical set take the kept one's place?
2. **Adding a shape blocks the undo of each product's next release.** Release a boot, add `wide`, and release a bad photo. The undo gets 409 `would_drop_shapes`, even with `"drop": ["wide"]`, until `wide` is optional for every product. Should naming it be enough?
3. **An undo can change the colors without a warning.** Release `red` and `gone`, remove `gone`, add `new` and release. The undo takes `new` off the storefront, and brings `gone` back. Should a lost color have to be named, as a lost shape does?
4. **A mistyped size blocks an undo, and nothing says which image it was.** After releases of `one.jpg` and `two.jpg`, submit `one.jpg` 4001 wide, and then `two.jpg` again. Neither the 409 `image_resized` nor the product's status names `one.jpg` or its old size, which README.md says to submit, and no route shows the kept release. Should the refusal list them?
5. **A file that's overwritten at the same size isn't noticed.** Release `one.jpg`, submit it again with the product at x 2200, release and undo. The `square` ends at x 2500, and the product at 2800. The service can't tell that from a mistaken marking. Is README.md's advice to rename each edited file enough?
6. **Two products can be served with one file at two sizes.** One had it at 4000 by 3000, and another was then released with it at 2000 by 1500. The first still shows as up to date. The owner has already accepted this.
7. **An undo can serve a set without a required shape,** if the served set lacks it too. That's an open question in NOTES.md.

### What I tried, with nothing else found

- 60,000 random requests with 261 restarts, against a model of my own that tries every size of crop. It compared the crops, the missing background, the refusals, the statuses, the three lists and the storefront's bytes. The bug above was the only difference.
- Strangers, a retoucher's undo, requests from other sites, repeats with an idempotency key, and 200 races of four undos against four releases.
- Misspelled, repeated and null fields, odd numbers, text, names and cursors, and ratios at their limits. A name with `%2F` gets 400, where README.md says 404, which is harmless.
- Releasing and undoing on the data of all three older builds.
- Each data file cut short or removed, the folder linked or replaced while in use, and a second server on it. Nothing was lost silently. A journal that's cut short after a crash opens without its last writes, and the log says so.
- 20,000 five-color products, each with two releases and a draft: 57 MB, and 0.5 s to restart. With 20 shapes, twelve retouching lists at once took up to 3 s, while the storefront answered in 3 ms.
- 100 colors with 50 excluded areas each, in 20 shapes, at 36 extreme layouts. The slowest reply took 30 ms.
