// Submitting, removing and listing photos.
import json
import server/scenarios
import ../main { with_server }
import ../photo { Photo }
import ../samples { one_jpg, rect, roomy_photo }
import ./expectations { expect_conflict }
import ./requests {
  column, crash_and_restart, director, draft_boot, release, retoucher, show_product, submit,
  wide_layout, withdraw,
}

with scenarios

// Each has a part of `roomy_photo`'s JSON, what to put in its place, and the reason to expect.
const bad_markings: List<(Text, Text, Text)> = [
  (`"width":4000`, `"width":0`, "width"),
  (`"width":4000`, `"width":100001`, "width"),
  (`"width":4000`, `"width":2299`, "the product must be inside the image"),
  (`"height":3000`, `"height":1799`, "the product must be inside the image"),
  (`"y":1790`, `"y":1791`, "the baseline must be inside the product"),
  ("[]", `[{"x":3999,"y":0,"width":2,"height":1}]`, "an excluded area must be inside the image"),
  ("[]", `[{"x":0,"y":0,"width":1701,"height":1001}]`, "can't overlap the product"),
  (`"exclude"`, `"excludes"`, "excludes"),
]

test "a photo is added and then replaced, even across a crash" {
  with_server(() => {
    expect submit("red", roomy_photo()).status() == 201
    crash_and_restart()
    replaced = submit("red", roomy_photo("b.jpg"))
    expect replaced.status() == 200 and replaced.text_at("photo.image") == "b.jpg"
    expect submit("blue", roomy_photo()).status() == 201
  })
}

test "a name with a capital can't become a second color or shape" {
  with_server(() => {
    expect submit("red", roomy_photo()).status() == 201
    expect submit("Red", roomy_photo()).status() == 404
    expect director().put("/shapes/Tall", wide_layout).status() == 404
  })
}

test "a name has at most 64 letters, and a path can't have an encoded slash" {
  with_server(() => {
    expect submit("a".repeat(64), one_jpg).status() == 201
    expect submit("a".repeat(65), one_jpg).status() == 404
    refused = show_product("a%2Fb")
    expect refused.status() == 400 and refused.text_at("error") == "odd_path"
  })
}

test "impossible markings are refused, with the reason" {
  with_server(() => {
    for (good, bad, reason) in bad_markings {
      body = json.encode(roomy_photo()).replace(good, bad)
      reply = retoucher().put("/products/boot/photos/red", body)
      expect reply.status() == 400 and reply.contains(reason)
    }
  })
}

test "an image's reference has at most 1,000 bytes" {
  with_server(() => {
    longest = "é".repeat(500)
    expect submit("red", roomy_photo(longest)).status() == 201
    body = json.encode(roomy_photo(longest)).replace(longest, longest + "x")
    expect retoucher().put("/products/boot/photos/red", body).status() == 400
  })
}

test "a photo has at most 50 excluded areas" {
  with_server(() => {
    most = Photo { ..one_jpg, exclude: List.filled_by(50, i => rect(10 * i, 0, 5, 5)) }
    expect submit("red", most).status() == 201
    body =
      json.encode(most).replace(`"exclude":[`, `"exclude":[{"x":0,"y":9,"width":5,"height":5},`)
    expect retoucher().put("/products/boot/photos/blue", body).status() == 400
  })
}

test "a body has at most 64 KiB" {
  (size, status) = each((65_536, 201), (65_537, 413))
  with_server(() => {
    body = json.encode(one_jpg).pad_end(size)
    expect retoucher().put("/products/boot/photos/red", body).status() == status
  })
}

test "a product has at most 100 colors" {
  with_server(() => {
    for i in 0..100 { expect submit("c{i}", roomy_photo()).status() == 201 }
    expect_conflict(submit("extra", roomy_photo()), "too_many_colors")
    expect submit("c0", roomy_photo()).status() == 200
  })
}

test "a color is removed, and the product goes with its last one" {
  with_server(() => {
    for color in ["red", "blue"] { _ = submit(color, roomy_photo("{color}.jpg")) }
    withdraw("red")
    expect retoucher().delete("/products/boot/photos/red").status() == 404

    left = show_product()
    expect left.int_at("colors.size") == 1
    expect left.json_at("colors.0.photo") == json.encode(roomy_photo("blue.jpg"))

    withdraw("blue")
    expect show_product().status() == 404
  })
}

test "products are listed by name, a page at a time" {
  with_server(() => {
    for product in ["sock", "boot", "hat"] { _ = submit("red", roomy_photo(), product) }
    first = retoucher().get("/products?limit=2")
    expect first.text_at("products.0.product") == "boot" and first.int_at("products.size") == 2
    expect first.json_at("products.0.colors") == `["red"]`

    second = retoucher().get("/products?limit=2&from={first.text_at("next")}")
    expect second.text_at("products.0.product") == "sock" and second.json_at("next") == "null"
  })
}

test "an image that's being served can be marked again, but not resized" {
  with_server(() => {
    _ = release(draft_boot(1))
    extended = Photo { ..roomy_photo("red-1.jpg"), width: 4100 }
    expect_conflict(submit("red", extended), "image_in_use")
    expect submit("green", extended).status() == 409
    expect submit("red", Photo { ..extended, image: "red-2.jpg" }).status() == 200
    expect submit("red", Photo { ..roomy_photo("red-1.jpg"), exclude: [rect(0, 0, 9, 9)] }).status()
      == 200
  })
}

test "a page has 50 products, unless it's asked for 1 to 200" {
  with_server(() => {
    for i in 0..=50 { _ = submit("red", one_jpg, "p{i.zero_pad(2)}") }
    first = retoucher().get("/products")
    expect first.int_at("products.size") == 50
    second = retoucher().get("/products?from={first.text_at("next")}")
    expect column(second, "products", "product") == ["p50"]

    whole = retoucher().get("/products?limit=200")
    expect whole.int_at("products.size") == 51 and whole.json_at("next") == "null"
    for list in ["products", "drafts", "retouching"] {
      for limit in [0, 201] {
        expect retoucher().get("/{list}?limit={limit}").status() == 400
      }
    }
  })
}
