// Undoing a release, and which releases are a step to undo.
import json
import server/scenarios { Reply, anonymous, wait }
import ../main { with_server }
import ../photo { Photo }
import ../samples { one_jpg, rect, three_jpg, two_jpg }
import ./expectations { expect_back_at, expect_conflict, expect_resized, expect_retouching }
import ./requests {
  crash_and_restart, director, draft_and_release, draft_boot, draft_id, is_up_to_date, layout_at,
  make_draft, previous, put_social, release, release_photo, retoucher, retouching, set_optional,
  show_product, storefront, submit, undo, with_optional_banner, withdraw,
}

with scenarios

// Each of these changes one thing about a boot whose red and blue are both two.jpg. The
// column says whether the storefront then gets anything different.
table Tweak   | shows: Bool {
  exclude     | false
  left_out    | false
  image       | true
  crop        | true
  label       | true
  color_order | true
  shape_order | true
}

fn make(tweak: Tweak) {
  square = layout_at(0)
  label = `"labels":[{"left":0,"top":0,"right":50,"bottom":50}]`
  replies: List<Reply> = match tweak {
    :exclude => [submit("red", Photo { ..two_jpg, exclude: [rect(0, 0, 9, 9)] })]
    :left_out => [put_social(9, 1), set_optional("social", true)]
    :image => [submit("red", Photo { ..two_jpg, image: "copy.jpg" })]
    :crop => [submit("red", Photo { ..three_jpg, image: "two.jpg" })]
    :label => [director().put("/shapes/square", square.replace(`"labels":[]`, label))]
    :color_order => [retoucher().delete("/products/boot/photos/red"), submit("red", two_jpg)]
    :shape_order => [director().delete("/shapes/square"), director().put("/shapes/square", square)]
  }

  expect replies.all(reply => reply.status() < 300)
}

test "a product's status names the release that the served one replaced" {
  with_server(() => {
    a = release_photo(one_jpg)
    expect previous() is none

    b = release_photo(two_jpg)
    expect previous() == a.id
    expect release(b.id).status() == 200 and previous() == a.id

    _ = release_photo(three_jpg)
    expect previous() == b.id and not storefront().contains(b.id)
    expect retoucher().get("/products").text_at("products.0.status.release.previous") == b.id
  })
}

test "an undo serves the release before, as it was, and leaves the photos alone" {
  with_server(() => {
    a = release_photo(one_jpg)
    status = show_product().json_at("status.release")
    wait(1h)
    b = release_photo(two_jpg)
    expect storefront().int_at("colors.0.crops.square.x") == 1600 and previous() == a.id

    expect_back_at(undo(b.id), a)
    expect storefront().text_at("colors.0.image") == "one.jpg"
    expect storefront().json_at("colors.0.crops.square") == json.encode(rect(1500, 900, 1000, 1000))
    expect show_product().json_at("status.release")
      == status.replace(`"is_up_to_date":true`, `"is_up_to_date":false`)
    expect not is_up_to_date() and show_product().text_at("colors.0.photo.image") == "two.jpg"
  })
}

test "an undo goes back one step, and the set that was undone needs a new draft" {
  with_server(() => {
    _ = release_photo(one_jpg)
    (b, c) = (release_photo(two_jpg), release_photo(three_jpg))
    expect_conflict(undo(b.id), "not_serving")
    expect_back_at(undo(c.id), b)
    expect_conflict(undo(c.id), "not_serving")
    expect_conflict(undo(b.id), "nothing_to_undo")
    expect_conflict(release(c.id), "void_draft")
    expect_back_at(release(b.id), b)

    draft = make_draft()
    expect draft.status() == 201 and draft.text_at("draft") != c.id
    expect release(draft.text_at("draft")).status() == 200 and previous() == b.id
  })
}

test "an undo is unaffected by a repeated release, and leaves a standing draft alone" {
  with_server(() => {
    (a, b) = (release_photo(one_jpg), release_photo(two_jpg))
    expect release(b.id).status() == 200 and previous() == a.id
    _ = submit("red", three_jpg)
    draft = make_draft()

    expect_back_at(undo(b.id), a)
    expect director().get("/products/boot/draft").body == draft.body
    expect release(draft.text_at("draft")).status() == 200 and previous() == a.id
  })
}

test "an undo serves the old layout, and leaves the shapes alone" {
  with_server(() => {
    a = release_photo(one_jpg)
    layout = layout_at(0)
    _ = director().put("/shapes/square", layout.replace(`"baseline":900`, `"baseline":880`))
    b = release(draft_id())
    expect b.json_at("colors.0.crops.square") == json.encode(rect(1486, 897, 1027, 1027))

    expect_back_at(undo(b.text_at("release")), a)
    expect not is_up_to_date()
    expect director().get("/shapes").int_at("shapes.0.layout.baseline") == 880
    expect director().put("/shapes/square", layout).status() == 200 and is_up_to_date()
  })
}

test "an undo goes by the markings that its set was made from, and the retouching list doesn't" {
  with_optional_banner(() => {
    a = release_photo(one_jpg)
    _ = submit("red", Photo { ..one_jpg, exclude: [rect(500, 900, 100, 100)] })
    b = release(draft_id(), drop: ["banner"]).text_at("release")

    expect_back_at(undo(b), a)
    expect storefront().json_at("colors.0.crops.banner") == json.encode(rect(500, 900, 3000, 1000))
    expect not is_up_to_date() and show_product().json_at("status.release.left_out") == "[]"
    expect_retouching(retouching(), [("boot", ["banner"], false)])
  })
}

test "an undo needs an art director, the served id and something to go back to" {
  with_server(() => {
    a = release_photo(one_jpg)
    expect_conflict(undo(a.id), "nothing_to_undo")
    expect_conflict(undo(""), "not_serving")

    b = release_photo(two_jpg)
    expect undo(b.id, by: anonymous()).status() == 401
    expect undo(b.id, by: retoucher()).status() == 403
    expect director().post("/products/boot/undo", "\{}").status() == 400
    expect undo(b.id, product: "hat").status() == 404
    _ = submit("red", one_jpg, "hat")
    expect undo(b.id, product: "hat").status() == 404
    expect storefront().body == b.body and previous() == a.id
  })
}

test "an undo works across restarts, and affects no other product" {
  with_server(() => {
    (boot_a, bag_a) = (release_photo(one_jpg), release_photo(one_jpg, "bag"))
    (boot_b, bag_b) = (release_photo(two_jpg), release_photo(two_jpg, "bag"))
    crash_and_restart()
    expect_conflict(undo(bag_b.id), "not_serving")
    expect_back_at(undo(boot_b.id), boot_a)

    crash_and_restart()
    expect storefront().body == boot_a.body and previous() is none
    expect storefront("bag").body == bag_b.body and previous("bag") == bag_a.id
  })
}

test "an undo brings back the colors that were served, even if every photo is gone" {
  with_server(() => {
    a = release_photo(one_jpg)
    id = release(draft_boot(2)).text_at("release")
    for color in ["red", "blue"] { withdraw(color) }
    expect_back_at(undo(id, drop_colors: ["blue"]), a)
    expect show_product().int_at("colors.size") == 0
  })
}

test "releasing the same crops again doesn't use up the undo" {
  with_server(() => {
    (a, b) = (release_photo(one_jpg), release_photo(two_jpg))
    c = draft_and_release()
    expect c.id != b.id and storefront().text_at("release") == c.id and previous() == a.id

    d = release_photo(Photo { ..two_jpg, exclude: [rect(0, 0, 100, 100)] })
    expect d.id != c.id and previous() == a.id and is_up_to_date()

    crash_and_restart()
    expect_conflict(undo(b.id), "not_serving")
    expect_back_at(undo(d.id), a)
  })
}

test "releasing the same crops again gives nothing to undo, and forgets no resize" {
  with_server(() => {
    _ = release_photo(one_jpg)
    b = draft_and_release()
    expect previous() is none
    expect_conflict(undo(b.id), "nothing_to_undo")

    _ = release_photo(two_jpg)
    expect previous() == b.id

    expect submit("red", Photo { ..one_jpg, width: 4001 }).status() == 200
    d = release_photo(two_jpg)
    expect previous() == b.id
    expect_resized(undo(d.id), ["one.jpg"])
  })
}

test "a release is a step to undo just if the storefront can tell it from the last" {
  tweak = each(Tweak.all)
  with_server(() => {
    _ = release_photo(one_jpg)
    _ = submit("blue", two_jpg)
    (a, b) = (draft_and_release(), release_photo(two_jpg))
    make(tweak)
    c = draft_and_release()
    expect is_up_to_date()
    expect_back_at(undo(c.id), if tweak.shows { b } else { a })
  })
}
