# Reviews

## 2027-01-07, after undo (83bbac0)

One minor bug. Unless they say otherwise, the photos below are 4000 by 3000, with a product 600 by 800 at x 1700, y 1000, on a new server.

### Bug: an undo goes back to an image that was last submitted at another size

Input:
1. Submit a boot's `red` as `one.jpg`.
2. Submit its `blue` as `one.jpg` too, but 2000 by 1500, with a product 300 by 400 at x 850, y 500. Remove `blue`.
3. Draft and release (A).
4. Submit `red` as `two.jpg`, and draft and release (B).
5. Undo B.

Right answer: 409 `image_resized`. README.md gives that if one of the earlier release's images "was last submitted at another size", and NOTES.md adds "even if that photo has since been replaced or removed".

What it did: 200. The storefront got `one.jpg` as 4000 by 3000, with a `square` from x 1500 to 2500, though the file was last said to be 2000 wide.

It's minor, since step 3 had already served those crops, also without a warning. If the owner means only a resize since the release, as the open question in NOTES.md suggests, then those two sentences are what's wrong.

### For the owner to decide

Each of these is as the documents say, but could hurt. I saw each one.

1. **Releasing an unchanged set uses up the undo.** Release a good photo and then a bad one. Draft and release once more with nothing changed, as a script that's run twice would. An undo now gets 200 and still serves the bad photo, and the good set is gone. Should an identical set take the kept one's place?
2. **Adding a shape blocks the undo of each product's next release.** Release a boot, add `wide`, and release a bad photo. The undo gets 409 `would_drop_shapes`, even with `"drop": ["wide"]`, until `wide` is optional for every product. Should naming it be enough?
3. **An undo can change the colors without a warning.** Release `red` and `gone`, remove `gone`, add `new` and release. The undo takes `new` off the storefront, and brings `gone` back. Should a lost color have to be named, as a lost shape does?
4. **A mistyped size blocks an undo, and nothing says which image it was.** After releases of `one.jpg` and `two.jpg`, submit `one.jpg` 4001 wide, and then `two.jpg` again. Neither the 409 `image_resized` nor the product's status names `one.jpg` or its old size, which README.md says to submit, and no route shows the kept release. Should the refusal list them?
5. **A file that's overwritten at the same size isn't noticed.** Release `one.jpg`, submit it again with the product at x 2200, release and undo. The `square` ends at x 2500, and the product at 2800. The service can't tell that from a mistaken marking. Is README.md's advice to rename each edited file enough?
6. **Two products can be served with one file at two sizes.** One had it at 4000 by 3000, and another was then released with it at 2000 by 1500. The first still shows as up to date. The owner has already accepted this.
7. **An undo can serve a set without a required shape,** if the served set lacks it too. That's an open question in NOTES.md.

### What I tried, with nothing else found

- 60,000 random requests with 261 restarts, against a model of my own that tries every size of crop. It compared the crops, the missing background, the refusals, the statuses, the three lists and the storefront's bytes. The bug above was the only difference.
- Strangers, a retoucher's undo, requests from other sites, repeats with an idempotency key, and 200 races of four undos against four releases.
- Misspelled, repeated and null fields, odd numbers, text, names and cursors, and ratios at their limits. A name with `%2F` gets 400, where README.md says 404, which is harmless.
- Releasing and undoing on the data of all three older builds.
- Each data file cut short or removed, the folder linked or replaced while in use, and a second server on it. Nothing was lost silently. A journal that's cut short after a crash opens without its last writes, and the log says so.
- 20,000 five-color products, each with two releases and a draft: 57 MB, and 0.5 s to restart. With 20 shapes, twelve retouching lists at once took up to 3 s, while the storefront answered in 3 ms.
- 100 colors with 50 excluded areas each, in 20 shapes, at 36 extreme layouts. The slowest reply took 30 ms.
