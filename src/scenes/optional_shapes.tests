// Making shapes optional, and the sets that leave them out.
import json
import server/scenarios { Reply }
import ../main { with_server }
import ../samples {
  photo_of, rect, roomy_photo, short_for_banner, short_for_tall_and_banner, too_large_for_banner,
}
import ./expectations { expect_conflict, expect_shapes }
import ./requests {
  Upheaval, cause, column, crash_and_restart, director, draft_and_release, draft_id, is_up_to_date,
  layout_at, make_draft, optional_settings, release, retoucher, set_optional, show_product,
  storefront, submit, wide_layout, with_optional_banner,
}

with scenarios

// The reply leaves out just the banner, for which just that color needs 600 more on the left.
fn expect_banner_needs_600(reply: Reply, color: Str) {
  extend = `{"left":600,"top":0,"right":0,"bottom":0}`
  expect column(reply, "left_out", "shape") == ["banner"]
  expect reply.text_at("left_out.0.reason") == "needs_background"
  expect column(reply, "left_out.0.colors", "color") == [color]
  expect reply.json_at("left_out.0.colors.0.extend") == extend
}

test "an art director makes a shape optional, which lasts until it's removed" {
  with_server(() => {
    expect optional_settings() == ["false", "false", "false"]
    changed = set_optional("banner", true)
    expect changed.status() == 200 and changed.text_at("name") == "banner"
    expect changed.body == director().get("/shapes").json_at("shapes.2")
    expect set_optional("banner", true).body == changed.body
    expect optional_settings() == ["false", "false", "true"]

    expect set_optional("banner", true, by: retoucher()).status() == 403
    expect set_optional("poster", true).status() == 404
    expect director().put("/shapes/banner/optional", "\{}").status() == 400

    expect director().put("/shapes/banner", wide_layout).status() == 200
    crash_and_restart()
    expect optional_settings() == ["false", "false", "true"]

    expect set_optional("tall", true).status() == 200
    for refused in [set_optional("square", true), director().delete("/shapes/square")] {
      expect_conflict(refused, "last_required_shape")
    }

    expect director().delete("/shapes/banner").status() == 204
    expect director().put("/shapes/banner", wide_layout).status() == 201
    expect optional_settings() == ["false", "true", "false"]
    expect set_optional("tall", false).json_at("optional") == "false"
  })
}

test "the only shape can't be removed or made optional" {
  with_server(() => {
    for name in ["tall", "banner"] { _ = director().delete("/shapes/{name}") }
    expect_conflict(director().delete("/shapes/square"), "last_shape")
    expect_conflict(set_optional("square", true), "last_required_shape")
    expect set_optional("square", false).status() == 200
  })
}

test "a product goes live without its banner, and gains it later" {
  with_optional_banner(() => {
    _ = submit("red", roomy_photo("red.jpg"))
    _ = submit("blue", short_for_banner("blue.jpg"))
    draft = make_draft()
    expect draft.status() == 201
    expect_shapes(draft, ["square", "tall"])
    expect draft.json_at("colors.1.crops.square") == json.encode(rect(400, 900, 1000, 1000))
    expect_banner_needs_600(draft, "blue")

    crash_and_restart()
    again = make_draft()
    expect again.status() == 200 and again.body == draft.body
    expect director().get("/products/boot/draft").body == draft.body

    expect release(draft.text_at("draft")).body == storefront().body
    expect_shapes(storefront(), ["square", "tall"])
    for word in ["left_out", "optional", "banner"] { expect not storefront().contains(word) }
    expect is_up_to_date() and show_product().json_at("status.release.left_out") == `["banner"]`

    _ = submit("blue", photo_of(4600, 3000, rect(1200, 1000, 600, 800), "blue-2.jpg"))
    whole = make_draft()
    expect whole.json_at("left_out") == "[]"
    expect whole.json_at("colors.1.crops.banner") == json.encode(rect(0, 900, 3000, 1000))
    expect release(whole.text_at("draft")).status() == 200
    expect_shapes(storefront(), ["square", "tall", "banner"])
    expect show_product().json_at("status.release.left_out") == "[]"
  })
}

test "a refusal goes by the required shapes, and lists the optional ones apart" {
  with_optional_banner(() => {
    _ = submit("red", short_for_tall_and_banner("hat.jpg"), "hat")
    refused = make_draft("hat")
    expect refused.status() == 422 and refused.text_at("error") == "needs_background"
    expect refused.json_at("colors.0.extend") == `{"left":0,"top":62,"right":0,"bottom":0}`
    expect column(refused, "colors.0.shapes", "shape") == ["tall"]
    expect_banner_needs_600(refused, "red")

    _ = submit("red", photo_of(4000, 3062, rect(600, 212, 600, 800), "hat-2.jpg"), "hat")
    draft = make_draft("hat")
    expect draft.status() == 201
    expect_shapes(draft, ["square", "tall"])
  })
}

test "a shape is left out as too large if any color's image would be" {
  with_optional_banner(() => {
    _ = submit("red", too_large_for_banner("rug.jpg"), "rug")
    _ = submit("blue", short_for_banner("blue.jpg"), "rug")
    draft = make_draft("rug")
    expect draft.status() == 201
    expect draft.json_at("left_out")
      == `[{"reason":"too_large","shape":"banner","colors":[`
        + `{"color":"red","image":"rug.jpg","width":112500,"height":60000,"shapes":[`
        + `{"shape":"banner","extend":{"left":26250,"top":0,"right":26250,"bottom":0},`
        + `"retouch":[],"widened_to_match":false,"matched_to":null}]}]}]`
  })
}

test "each entry in left_out is what drafting gives if that's the only shape" {
  (at, name) = each((0, "tall"), (1, "banner"))
  with_optional_banner(() => {
    _ = set_optional("tall", true)
    _ = submit("red", short_for_tall_and_banner("red.jpg"))
    _ = submit("blue", too_large_for_banner("rug.jpg"))
    draft = make_draft()
    expect column(draft, "left_out", "shape") == ["tall", "banner"]

    _ = set_optional(name, false)
    for other in ["square", "tall", "banner"] {
      if other != name { expect director().delete("/shapes/{other}").status() == 204 }
    }

    alone = make_draft()
    expect alone.text_at("error") == draft.text_at("left_out.{at}.reason")
    expect alone.json_at("colors") == draft.json_at("left_out.{at}.colors")
    expect alone.json_at("left_out") == "[]"
  })
}

test "a set that left a shape out is only void, or out of date, while that shape is required" {
  with_optional_banner(() => {
    _ = submit("red", roomy_photo("bag.jpg"), "bag")
    for product in ["boot", "belt"] {
      _ = submit("red", short_for_banner("{product}.jpg"), product)
    }

    (bag, boot) = (make_draft("bag").body, draft_id())
    belt = draft_and_release("belt").body

    _ = set_optional("banner", false)
    expect director().get("/products/bag/draft").body == bag
    expect_conflict(release(boot), "void_draft")
    expect column(director().get("/drafts"), "drafts", "product") == ["bag"]
    expect make_draft().status() == 422
    expect storefront("belt").body == belt and not is_up_to_date("belt")

    _ = set_optional("banner", true)
    expect release(boot).status() == 200 and is_up_to_date("belt")
  })
}

test "changing or removing a shape that was left out voids the draft, and outdates the release" {
  upheaval = each(Upheaval.replace_shape, Upheaval.remove_shape)
  with_optional_banner(() => {
    _ = set_optional("tall", true)
    _ = submit("red", short_for_tall_and_banner("red.jpg"))
    served = draft_and_release().body
    id = draft_id()
    cause(upheaval)
    expect_conflict(release(id), "void_draft")
    expect storefront().body == served and not is_up_to_date()
    expect show_product().json_at("status.release.left_out") == `["tall","banner"]`
  })
}

test "a shape that was left out has to be put back in its place for the draft to stand" {
  (name, at, status) = each(("tall", 1, 409), ("banner", 2, 200))
  with_optional_banner(() => {
    _ = set_optional("tall", true)
    _ = submit("red", short_for_tall_and_banner("red.jpg"))
    id = draft_id()
    layout = layout_at(at)
    _ = director().delete("/shapes/{name}")
    _ = director().put("/shapes/{name}", layout)
    expect release(id).status() == 409

    _ = set_optional(name, true)
    expect release(id).status() == status
  })
}
