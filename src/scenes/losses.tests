// The shapes and the colors that a release or an undo would take off the storefront.
import server/scenarios
import ../main { with_server }
import ../photo { Photo }
import ../samples { one_jpg, short_for_banner, short_for_tall_and_banner, two_jpg }
import ./expectations {
  expect_back_at, expect_conflict, expect_exactly, expect_shapes, expect_would_drop_colors,
  expect_would_drop_shapes,
}
import ./requests {
  cause, column, director, draft_and_release, draft_id, layout_at, previous, release, release_photo,
  set_optional, show_product, storefront, submit, undo, with_optional_banner, withdraw,
}

with scenarios

test "a live product only loses its banner if the release names it" {
  with_server(() => {
    served = release_photo(one_jpg).body
    expect_shapes(storefront(), ["square", "tall", "banner"])
    _ = set_optional("banner", true)
    _ = submit("blue", short_for_banner("blue.jpg"))
    id = draft_id()
    expect_would_drop_shapes(release(id), ["banner"])
    expect_would_drop_shapes(release(id, drop: ["tall"]), ["banner"])
    expect_conflict(release("other"), "void_draft")
    expect release(storefront().text_at("release")).body == served
    expect storefront().body == served and show_product().text_at("status.draft") == id

    released = release(id, drop: ["banner", "poster"])
    expect released.status() == 200 and storefront().body == released.body
    expect column(released, "colors", "color") == ["red", "blue"]
    expect_shapes(released, ["square", "tall"])
    expect release(id).body == released.body

    // The banner isn't being served any more, so there's nothing to name.
    expect release(draft_id()).status() == 200
  })
}

test "every shape that would be lost is listed, in the order that the shapes have now" {
  with_server(() => {
    _ = release_photo(one_jpg)
    expect_shapes(storefront(), ["square", "tall", "banner"])
    layout = layout_at(1)
    _ = director().delete("/shapes/tall")
    _ = director().put("/shapes/tall", layout.replace(`"baseline":900`, `"baseline":910`))
    for name in ["tall", "banner"] { _ = set_optional(name, true) }
    _ = submit("red", short_for_tall_and_banner("red-2.jpg"))
    id = draft_id()
    expect_would_drop_shapes(release(id, drop: ["banner", "Tall"]), ["banner", "tall"])
    expect_shapes(release(id, drop: ["tall", "square", "banner", ""]), ["square"])
  })
}

test "a shape that has been removed needs no naming" {
  with_optional_banner(() => {
    _ = release_photo(one_jpg)
    expect_shapes(storefront(), ["square", "tall", "banner"])
    _ = director().delete("/shapes/banner")
    _ = submit("blue", short_for_banner("blue.jpg"))
    expect_shapes(release(draft_id()), ["square", "tall"])
  })
}

test "an undo only costs a live product its banner if that's optional and named" {
  with_optional_banner(() => {
    (a, b) = (release_photo(short_for_banner("tight.jpg")), release_photo(two_jpg))
    expect_would_drop_shapes(undo(b.id), ["banner"])
    expect_would_drop_shapes(undo(b.id, drop: ["tall"]), ["banner"])
    expect_conflict(undo(a.id), "not_serving")

    _ = set_optional("banner", false)
    expect_would_drop_shapes(undo(b.id, drop: ["banner"]), ["banner"])
    expect storefront().body == b.body and previous() == a.id

    _ = set_optional("banner", true)
    expect_back_at(undo(b.id, drop: ["banner", "poster"]), a)
    expect show_product().json_at("status.release.left_out") == `["banner"]`
  })
}

test "an undo can't lose a shape that was added since, until it's removed" {
  with_server(() => {
    a = release_photo(one_jpg)
    cause(:add_shape)
    b = release_photo(two_jpg)
    expect_would_drop_shapes(undo(b.id), ["wide"])

    expect director().delete("/shapes/wide").status() == 204
    expect_back_at(undo(b.id), a)
  })
}

// The owner decided this (NOTES.md).
test "an undo may do without a required shape that isn't being served" {
  with_optional_banner(() => {
    (a, b) = (release_photo(short_for_banner("a.jpg")), release_photo(short_for_banner("b.jpg")))
    _ = set_optional("banner", false)
    cause(:add_shape)
    expect_back_at(undo(b.id), a)
  })
}

test "an undo brings back shapes that were dropped or removed, and a draft has to name them anew" {
  with_optional_banner(() => {
    a = release_photo(one_jpg)
    cause(:remove_shape)
    _ = submit("red", short_for_banner("tight.jpg"))
    b = release(draft_id(), drop: ["banner"])
    expect_shapes(b, ["square"])
    standing = draft_id()

    expect_back_at(undo(b.text_at("release")), a)
    expect_would_drop_shapes(release(standing), ["banner"])
  })
}

test "a live product only loses a color if the release or the undo names it" {
  with_server(() => {
    for color in ["red", "blue", "tan"] { _ = submit(color, one_jpg) }
    a = draft_and_release()
    for color in ["tan", "blue"] { withdraw(color) }
    _ = submit("green", two_jpg)
    id = draft_id()
    refused = release(id)
    expect_would_drop_colors(refused, ["blue", "tan"])
    expect release(id, drop_colors: ["tan"]).body == refused.body
    expect release(id, drop: ["blue", "tan"]).body == refused.body
    expect storefront().body == a.body and show_product().text_at("status.draft") == id
    expect previous() is none

    b = release(id, drop_colors: ["tan", "blue", "pink"])
    expect b.status() == 200 and column(b, "colors", "color") == ["red", "green"]
    expect release(id).body == b.body

    expect_would_drop_colors(undo(id), ["green"])
    expect_would_drop_colors(undo(id, drop: ["green"], drop_colors: ["Green", ""]), ["green"])
    expect storefront().body == b.body and previous() == a.id
    expect_back_at(undo(id, drop_colors: ["green"]), a)
  })
}

test "a release is refused for its lost shapes before its lost colors" {
  with_optional_banner(() => {
    for color in ["red", "blue"] { _ = submit(color, one_jpg) }
    _ = draft_and_release()
    withdraw("blue")
    _ = submit("red", short_for_banner("left.jpg"))
    id = draft_id()
    expect_conflict(release("other"), "void_draft")
    expect_would_drop_shapes(release(id), ["banner"])
    expect_would_drop_shapes(release(id, drop_colors: ["blue"]), ["banner"])
    expect_would_drop_colors(release(id, drop: ["banner"]), ["blue"])
    expect release(id, drop: ["banner"], drop_colors: ["blue"]).status() == 200
  })
}

test "an undo is refused for everything else before its lost colors" {
  with_optional_banner(() => {
    a = release_photo(short_for_banner("left.jpg"))
    for color in ["tan", "blue"] { _ = submit(color, two_jpg) }
    b = release_photo(two_jpg)
    _ = submit("red", Photo { ..short_for_banner("left.jpg"), width: 4001 })
    expect_conflict(undo(a.id), "not_serving")
    expect_conflict(undo(b.id), "image_resized")

    _ = submit("red", short_for_banner("left.jpg"))
    expect_would_drop_shapes(undo(b.id), ["banner"])
    expect_would_drop_colors(undo(b.id, drop: ["banner"]), ["tan", "blue"])
    expect_back_at(undo(b.id, drop: ["banner"], drop_colors: ["blue", "tan"]), a)
  })
}

test "a release and an undo word their lost shapes differently, and their lost colors alike" {
  undo_loses_shapes = `{"error":"would_drop_shapes","message":"the earlier release lacks served `
    + `shapes, which have to be optional and named in drop","shapes":["banner"]}`
  release_loses_shapes = `{"error":"would_drop_shapes","message":"the draft leaves out shapes that `
    + `are being served, so name them all in drop","shapes":["banner"]}`
  loses_colors = `{"error":"would_drop_colors","message":"colors that are being served would go, `
    + `so name them all in drop_colors","colors":["blue"]}`
  with_optional_banner(() => {
    _ = release_photo(short_for_banner("left.jpg"))
    for color in ["red", "blue"] { _ = submit(color, one_jpg) }
    b = draft_and_release()
    expect_exactly(undo(b.id), 409, undo_loses_shapes)
    expect_exactly(undo(b.id, drop: ["banner"]), 409, loses_colors)

    withdraw("blue")
    _ = submit("red", short_for_banner("left.jpg"))
    id = draft_id()
    expect_exactly(release(id), 409, release_loses_shapes)
    expect_exactly(release(id, drop: ["banner"]), 409, loses_colors)
  })
}

test "a release or an undo that names its losses badly is told which field, and changes nothing" {
  (field, value) = each(("drop", `"banner"`), ("drop_colors", "null"), ("drop_colours", `["blue"]`))
  with_server(() => {
    (a, b) = (release_photo(one_jpg), release_photo(two_jpg))
    id = draft_id()
    for refused in [
      director().post("/products/boot/release", "\{\"draft\":\"{id}\",\"{field}\":{value}}"),
      director().post("/products/boot/undo", "\{\"release\":\"{b.id}\",\"{field}\":{value}}"),
    ] {
      expect refused.status() == 400 and refused.text_at("field") == field
    }

    expect storefront().body == b.body and previous() == a.id
    expect show_product().text_at("status.draft") == id
  })
}
