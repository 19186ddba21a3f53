// These tests run the real server on a simulated network, disk and clock.
import json
import server/scenarios { Reply, TestClient, anonymous, as_user, kill, start }
import ./photo { Photo }
import ./samples { roomy_photo }

with scenarios

const staff_settings: List<Text> = [
  "RETOUCHER_TOKENS=rita:token-of-rita-0123456789",
  "DIRECTOR_TOKENS=dana:token-of-dana-0123456789",
]

fn with_server(scene: fn()) { scenarios.run(main, settings: staff_settings, scene) }

fn signed_in(name: Str) -> TestClient {
  as_user(name).with_header("authorization", "Bearer token-of-{name}-0123456789")
}

fn retoucher() -> TestClient { signed_in("rita") }
fn director() -> TestClient { signed_in("dana") }

fn submit(color: Str, photo: Photo, product: Str = "boot") -> Reply {
  retoucher().put("/products/{product}/photos/{color}", json.encode(photo))
}

test "a photo is added and then replaced, even across a crash" {
  with_server(() => {
    expect submit("red", roomy_photo()).status() == 201
    kill()
    start([])
    replaced = submit("red", roomy_photo("b.jpg"))
    expect replaced.status() == 200 and replaced.text_at("photo.image") == "b.jpg"
    expect submit("blue", roomy_photo()).status() == 201
  })
}

test "only staff submit photos" {
  with_server(() => {
    (path, body) = ("/products/boot/photos/red", json.encode(roomy_photo()))
    expect anonymous().put(path, body).status() == 401
    expect signed_in("eve").put(path, body).status() == 401
    expect director().put(path, body).status() == 201
  })
}

// Each has a part of `roomy_photo`'s JSON, what to put in its place, and the reason to expect.
const bad_markings: List<(Text, Text, Text)> = [
  (`"width":4000`, `"width":0`, "width"),
  (`"width":4000`, `"width":100001`, "width"),
  (`"width":4000`, `"width":2299`, "the product must be inside the image"),
  (`"height":3000`, `"height":1749`, "the product must be inside the image"),
  (`"y":1749`, `"y":1750`, "the baseline must be inside the product"),
  ("[]", `[{"x":3999,"y":0,"width":2,"height":1}]`, "an excluded area must be inside the image"),
  ("[]", `[{"x":0,"y":0,"width":1701,"height":1001}]`, "can't overlap the product"),
  (`"exclude"`, `"excludes"`, "excludes"),
]

test "impossible markings are refused, with the reason" {
  with_server(() => {
    for (good, bad, reason) in bad_markings {
      body = json.encode(roomy_photo()).replace(good, bad)
      reply = retoucher().put("/products/boot/photos/red", body)
      expect reply.status() == 400 and reply.contains(reason)
    }
  })
}

test "a product has at most 100 colors" {
  with_server(() => {
    for i in 0..100 { expect submit("c{i}", roomy_photo()).status() == 201 }
    expect submit("extra", roomy_photo()).text_at("error") == "too_many_colors"
    expect submit("c0", roomy_photo()).status() == 200
  })
}

test "a color is removed, and the product goes with its last one" {
  with_server(() => {
    for color in ["red", "blue"] { _ = submit(color, roomy_photo("{color}.jpg")) }
    expect retoucher().delete("/products/boot/photos/red").status() == 204
    expect retoucher().delete("/products/boot/photos/red").status() == 404

    left = retoucher().get("/products/boot")
    expect left.int_at("colors.size") == 1
    expect left.json_at("colors.0.photo") == json.encode(roomy_photo("blue.jpg"))

    expect retoucher().delete("/products/boot/photos/blue").status() == 204
    expect retoucher().get("/products/boot").status() == 404
  })
}

test "products are listed by name, a page at a time" {
  with_server(() => {
    for product in ["sock", "boot", "hat"] { _ = submit("red", roomy_photo(), product) }
    first = retoucher().get("/products?limit=2")
    expect first.text_at("products.0.product") == "boot" and first.int_at("products.size") == 2
    expect first.json_at("products.0.colors") == `["red"]`

    second = retoucher().get("/products?limit=2&from={first.text_at("next")}")
    expect second.text_at("products.0.product") == "sock" and second.json_at("next") == "null"
  })
}

const wide_layout = """
  \{"ratio":\{"width":1920,"height":1080},"baseline":800,
  "product_area":\{"left":100,"top":100,"right":600,"bottom":900},
  "labels":[\{"left":600,"top":0,"right":1000,"bottom":300}]}
  """

test "an art director adds, replaces and removes shapes" {
  with_server(() => {
    expect retoucher().put("/shapes/wide", wide_layout).status() == 403
    expect retoucher().delete("/shapes/tall").status() == 403
    expect director().put("/shapes/wide", wide_layout).status() == 201
    expect director().put("/shapes/wide", wide_layout.replace("800", "850")).status() == 200
    for name in ["square", "tall", "banner"] {
      expect director().delete("/shapes/{name}").status() == 204
    }

    expect director().delete("/shapes/tall").status() == 404
    expect director().delete("/shapes/wide").text_at("error") == "last_shape"

    kill()
    start([])
    listed = retoucher().get("/shapes")
    expect listed.int_at("shapes.size") == 1 and listed.int_at("shapes.0.layout.baseline") == 850
    expect listed.json_at("shapes.0.layout.ratio") == `{"width":16,"height":9}`
  })
}

// Each has a part of `wide_layout`, what to put in its place, and the reason to expect.
const bad_layouts: List<(Text, Text, Text)> = [
  ("1080", "0", "ratio.height"),
  ("800", "900", "the baseline must be between"),
  ("800", "100", "the baseline must be between"),
  (`"left":600`, `"left":599`, "a label can't overlap the product area"),
  (`"left":100`, `"left":600`, "left < right"),
]

test "a shape that no product could fit is refused, with the reason" {
  with_server(() => {
    for (good, bad, reason) in bad_layouts {
      reply = director().put("/shapes/wide", wide_layout.replace(good, bad))
      expect reply.status() == 400 and reply.contains(reason)
    }
  })
}

test "there are at most 20 shapes" {
  with_server(() => {
    for i in 3..20 {
      expect director().put("/shapes/s{i}", wide_layout).status() == 201
    }

    expect director().put("/shapes/extra", wide_layout).text_at("error") == "too_many_shapes"
    expect director().put("/shapes/tall", wide_layout).status() == 200
  })
}
