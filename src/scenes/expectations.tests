// What the scenes of several subjects expect of a reply.
import json
import server/scenarios { Reply }
import ../geometry { Rect }
import ./requests { Served, column, previous, storefront }

pub fn expect_exactly(reply: Reply, status: Int, body: Str) {
  expect reply.status() == status and reply.body == body
}

pub fn expect_conflict(reply: Reply, code: Str) {
  expect reply.status() == 409 and reply.text_at("error") == code
}

// The reply has just those shapes, and each color has a crop in just those.
pub fn expect_shapes(reply: Reply, names: List<Text>) {
  expect column(reply, "shapes", "name") == names
  for at in 0..reply.int_at("colors.size") {
    expect json.decode<Map<Text, Rect>>(reply.json_at("colors.{at}.crops")).keys() == names
  }
}

pub fn expect_retouching(reply: Reply, entries: List<(Text, List<Text>, Bool)>) {
  listed = entries.map(((product, shapes, is_blocked)) => {
    json.object()
      .put("product", product)
      .put("shapes", shapes)
      .put("is_blocked", is_blocked)
      .finish()
  })

  expect reply.json_at("products") == "[{listed.join(",")}]"
}

pub fn expect_would_drop_shapes(reply: Reply, shapes: List<Text>) {
  expect_conflict(reply, "would_drop_shapes")
  expect reply.json_at("shapes") == json.encode(shapes)
}

pub fn expect_would_drop_colors(reply: Reply, colors: List<Text>) {
  expect_conflict(reply, "would_drop_colors")
  expect reply.json_at("colors") == json.encode(colors)
}

// The refusal lists just those images, each at the size that the usual photo has.
pub fn expect_resized(reply: Reply, images: List<Text>) {
  expect_conflict(reply, "image_resized")
  listed = images.map(image => {
    json.object().put("image", image).put("width", 4000).put("height", 3000).finish()
  })

  expect reply.json_at("images") == "[{listed.join(",")}]"
}

// The reply to an undo, and the storefront, have the body that this release first had.
pub fn expect_back_at(reply: Reply, earlier: Served) {
  expect reply.status() == 200 and reply.body == earlier.body
  expect storefront().body == earlier.body and previous() is none
}

// Returns the version of the photos that a reply serves, which has to be the same for both colors.
pub fn version_in(reply: Reply) -> Text {
  version = reply.text_at("colors.0.image").trim_prefix("red-").trim_suffix(".jpg")
  expect reply.text_at("colors.1.image") == "blue-{version}.jpg"
  version
}
