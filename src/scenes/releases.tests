// Releasing drafts, and what the storefront and staff then see.
import server/scenarios { anonymous }
import ../main { with_server }
import ./expectations { expect_conflict }
import ./model { expect_agreement }
import ./requests {
  Upheaval, cause, director, draft_boot, draft_id, is_up_to_date, make_draft, release, retoucher,
  show_product, storefront, withdraw,
}

with scenarios

test "the storefront gets a draft's crops once an art director releases it" {
  with_server(() => {
    id = draft_boot(1)
    draft = director().get("/products/boot/draft")
    expect release(id, by: anonymous()).status() == 401
    expect release(id, by: retoucher()).status() == 403
    expect release(id, product: "hat").status() == 404
    expect storefront().status() == 404

    released = release(id)
    expect released.status() == 200 and released.text_at("release") == id
    expect released.json_at("colors") == draft.json_at("colors")
    expect released.json_at("shapes") == draft.json_at("shapes")
    expect storefront().body == released.body and not released.contains("dana")
    expect director().get("/drafts").int_at("drafts.size") == 0
  })
}

test "a void draft can't be released, and the released set keeps serving" {
  upheaval = each(Upheaval.all)
  with_server(() => {
    served = release(draft_boot(0)).body
    voided = draft_boot(1)
    cause(upheaval)
    expect_conflict(release(voided), "void_draft")

    fresh = draft_id()
    expect release(voided).status() == 409
    expect storefront().body == served
    released = if upheaval is :remove_color {
      release(fresh, drop_colors: ["blue"])
    } else {
      release(fresh)
    }

    expect released.status() == 200 and storefront().text_at("release") == fresh
  })
}

test "repeating a release changes nothing, and can't bring an older one back" {
  with_server(() => {
    first = draft_boot(1)
    served = release(first).body
    second = draft_boot(2)
    expect release(first).body == served
    expect release(second).status() == 200
    expect release(first).status() == 409 and storefront().text_at("release") == second
  })
}

test "staff see whether a product has a draft, and whether its release is up to date" {
  with_server(() => {
    id = draft_boot(1)
    expect show_product().json_at("status") == `{"draft":"ID","release":null}`.replace("ID", id)

    _ = release(id)
    expect show_product().json_at("status.draft") == "null"
    expect show_product().text_at("status.release.released_by") == "dana"
    expect is_up_to_date()

    cause(:replace_shape)
    expect not is_up_to_date()
    expect retoucher().get("/products").json_at("products.0.status")
      == show_product().json_at("status")
  })
}

test "a released product that loses all of its photos is still served and listed" {
  with_server(() => {
    served = release(draft_boot(1)).body
    for color in ["red", "blue"] { withdraw(color) }
    expect storefront().body == served
    expect show_product().int_at("colors.size") == 0
    expect_conflict(make_draft(), "no_photos")
  })
}

test "crops keep to their names when earlier shapes and colors are removed" {
  expect_agreement([
    :submit(:boot, :green, 1),
    :withdraw(:boot, :red),
    :reshape(:wide, 2),
    :drop_shape(:square),
    :draft(:boot),
    :release_latest(:boot),
  ])
}
