// Making drafts, and what voids them.
import json
import server/scenarios
import ../main { with_server }
import ../photo { Photo }
import ../samples { photo_of, rect, roomy_photo }
import ./expectations { expect_conflict }
import ./model { expect_agreement }
import ./requests {
  Upheaval, cause, crash_and_restart, director, draft_boot, draft_id, is_up_to_date, layout_at,
  make_draft, release, storefront, submit,
}

with scenarios

test "a draft has a crop for each color and shape, and stands until something changes" {
  with_server(() => {
    expect make_draft().status() == 404
    _ = submit("red", roomy_photo("red.jpg"))
    _ = submit("blue", photo_of(8000, 3000, rect(3000, 500, 1200, 1600), "blue.jpg"))
    draft = make_draft()
    expect draft.status() == 201 and draft.text_at("made_by") == "rita"
    expect draft.text_at("colors.0.image") == "red.jpg" and draft.int_at("colors.1.width") == 8000
    expect draft.json_at("colors.0.crops.tall") == json.encode(rect(1625, 788, 750, 1125))
    expect draft.json_at("colors.1.crops.square") == json.encode(rect(2600, 300, 2000, 2000))
    expect draft.json_at("colors.1.crops.banner") == json.encode(rect(600, 300, 6000, 2000))

    _ = submit("red", roomy_photo(), product: "hat")
    crash_and_restart()
    again = make_draft()
    expect again.status() == 200 and again.body == draft.body
    expect director().get("/products/boot/draft").body == draft.body
    expect director().get("/drafts").text_at("drafts.0.draft") == draft.text_at("draft")
  })
}

test "colors can share an image, but get no draft while they disagree about its size" {
  with_server(() => {
    red = roomy_photo("pair.jpg")
    blue = photo_of(9000, 3000, rect(6000, 1000, 600, 800), "pair.jpg")
    expect submit("green", roomy_photo("green.jpg")).status() == 201
    expect submit("red", red).status() == 201 and submit("blue", blue).status() == 201
    refused = make_draft()
    expect_conflict(refused, "mixed_image_sizes")
    expect refused.text_at("message") == "two colors give the same image different sizes"

    expect submit("red", Photo { ..red, width: 9000, height: 3001 }).status() == 200
    expect make_draft().status() == 409

    expect submit("red", Photo { ..red, width: 9000 }).status() == 200
    expect release(draft_id()).status() == 200
  })
}

test "any change of photos or shapes voids the draft" {
  upheaval = each(Upheaval.all)
  with_server(() => {
    voided = draft_boot(1)
    cause(upheaval)
    expect director().get("/products/boot/draft").status() == 404
    expect director().get("/drafts").int_at("drafts.size") == 0
    expect draft_id() != voided
  })
}

test "a draft stands again once the shapes are put back" {
  expect_agreement([
    :reshape(:wide, 2),
    :release_latest(:boot),
    :drop_shape(:wide),
    :release_latest(:boot),
  ])
}

test "a draft stays void once a newer one was made, even if the shapes are put back" {
  expect_agreement([:reshape(:wide, 2), :draft(:boot), :drop_shape(:wide), :draft(:boot)])
}

test "a draft stays void if the shapes are put back in another order" {
  with_server(() => {
    served = release(draft_boot(0)).body
    id = draft_boot(0)
    layout = layout_at(0)
    expect director().delete("/shapes/square").status() == 204
    expect director().put("/shapes/square", layout).status() == 201
    expect_conflict(release(id), "void_draft")
    expect storefront().body == served
    expect not is_up_to_date()
  })
}

test "drafts are listed a page at a time, without the void ones" {
  with_server(() => {
    for product in ["boot", "cap", "hat", "sock"] {
      _ = submit("red", roomy_photo(), product)
      expect make_draft(product).status() == 201
    }

    cause(:add_shape)
    for product in ["cap", "sock"] { expect make_draft(product).status() == 201 }
    first = director().get("/drafts?limit=1")
    expect first.int_at("drafts.size") == 1 and first.text_at("drafts.0.product") == "cap"

    second = director().get("/drafts?limit=1&from={first.text_at("next")}")
    expect second.int_at("drafts.size") == 1 and second.text_at("drafts.0.product") == "sock"
  })
}
