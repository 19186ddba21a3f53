// Data that older builds saved. Each folder in test/ is named for what its build didn't have yet.
import server/scenarios
import ../main { with_saved_data }
import ../samples { photo_of, rect, three_jpg }
import ./expectations { expect_back_at, expect_conflict, expect_resized }
import ./requests {
  Served, director, is_up_to_date, make_draft, optional_settings, previous, put_social, release,
  release_photo, set_optional, show_product, storefront, submit, undo, wide_layout,
}

with scenarios

// A build from before the limit on ratios saved this data, and sent this reply. It has `social` at
// 1200:628, a release of the boot, and a draft of its next photo.
const files_before_ratio_limit = embed "../../test/before_ratio_limit/"
const storefront_before_ratio_limit: [u8] = embed "../../test/before_ratio_limit/storefront.json"

// A build from before optional shapes saved this data, and sent these replies. It has a release of
// the boot and a draft of the bag.
const files_before_optional = embed "../../test/before_optional/"
const storefront_before_optional: [u8] = embed "../../test/before_optional/storefront.json"
const draft_before_optional: [u8] = embed "../../test/before_optional/draft.json"

// A build from before undo saved this data, and sent this reply. It released one.jpg and two.jpg.
const files_before_undo = embed "../../test/before_undo/"
const storefront_before_undo: [u8] = embed "../../test/before_undo/storefront.json"

// A build for which every release was a step to undo saved this data. It released one.jpg and
// two.jpg for both products. It then released the boot again unchanged, and resized the hat's
// one.jpg.
const files_before_repeats = embed "../../test/before_repeats/"
const previous_before_repeats: [u8] = embed "../../test/before_repeats/previous.json"

test "a saved shape that's too fine still works, and can be replaced or removed" {
  is_replaced = each(true, false)
  with_saved_data(files_before_ratio_limit, () => {
    expect storefront().bytes() == storefront_before_ratio_limit
    crops = storefront().json_at("colors.0.crops")
    expect release(director().get("/products/boot/draft").text_at("draft")).status() == 200
    expect storefront().text_at("colors.0.image") == "red-2.jpg"

    _ = submit("red", photo_of(6000, 4000, rect(2700, 1600, 600, 800), "red-3.jpg"))
    draft = make_draft()
    expect draft.status() == 201 and draft.json_at("colors.0.crops") == crops
    expect director().put("/shapes/wide", wide_layout).status() == 201
    expect put_social(1200, 628).status() == 422
    if is_replaced {
      expect put_social(21, 11).status() == 200
    } else {
      expect director().delete("/shapes/social").status() == 204
    }

    expect storefront().json_at("colors.0.crops") == crops
  })
}

test "data from before optional shapes opens with its drafts and releases as they were" {
  with_saved_data(files_before_optional, () => {
    expect optional_settings() == ["false", "false", "false"]
    expect storefront().bytes() == storefront_before_optional and is_up_to_date()

    expect set_optional("banner", true).status() == 200
    expect storefront().bytes() == storefront_before_optional and is_up_to_date()
    expect show_product().json_at("status.release.left_out") == "[]"

    draft = director().get("/products/bag/draft")
    expect draft.json_at("left_out") == "[]"
    expect draft.body.replace(`,"left_out":[]`, "").bytes == draft_before_optional
    expect release(draft.text_at("draft"), product: "bag").status() == 200
  })
}

test "data from before undo opens with nothing to go back to, until the next release" {
  with_saved_data(files_before_undo, () => {
    expect storefront().bytes() == storefront_before_undo and previous() is none
    b = Served { id: storefront().text_at("release"), body: storefront().body }
    expect_conflict(undo(b.id), "nothing_to_undo")
    expect_back_at(undo(release_photo(three_jpg).id), b)
  })
}

test "data in which a repeated release was a step opens with the same releases kept" {
  with_saved_data(files_before_repeats, () => {
    kept = previous()
    reply = undo(storefront().text_at("release"))
    expect reply.bytes() == previous_before_repeats and kept == reply.text_at("release")

    hat = storefront("hat").text_at("release")
    expect_resized(undo(hat, product: "hat"), ["one.jpg"])
  })
}
