// What the scenes send to the server, and read back. The product is a boot unless they name
// another.
import json
import server/scenarios { Reply, TestClient, anonymous, as_user, kill, start }
import ../main { with_server }
import ../photo { Photo }
import ../samples { roomy_photo }

pub fn signed_in(name: Str) -> TestClient {
  as_user(name).with_header("authorization", "Bearer token-of-{name}-0123456789")
}

pub fn retoucher() -> TestClient { signed_in("rita") }

pub fn director() -> TestClient { signed_in("dana") }

pub fn with_optional_banner(scene: fn()) {
  with_server(() => {
    expect set_optional("banner", true).status() == 200
    scene()
  })
}

pub fn crash_and_restart() {
  kill()
  start([])
}

pub fn submit(color: Str, photo: Photo, product: Str = "boot") -> Reply {
  retoucher().put("/products/{product}/photos/{color}", json.encode(photo))
}

pub fn withdraw(color: Str) {
  expect retoucher().delete("/products/boot/photos/{color}").status() == 204
}

pub fn show_product(product: Str = "boot") -> Reply { retoucher().get("/products/{product}") }

pub fn is_up_to_date(product: Str = "boot") -> Bool {
  json.decode<Bool>(show_product(product).json_at("status.release.is_up_to_date"))
}

pub fn previous(product: Str = "boot") -> Text? {
  json.decode<Text?>(show_product(product).json_at("status.release.previous"))
}

pub fn retouching(query: Str = "") -> Reply { retoucher().get("/retouching{query}") }

pub const wide_layout = """
  \{"ratio":\{"width":1920,"height":1080},"baseline":800,
  "product_area":\{"left":100,"top":100,"right":600,"bottom":900},
  "labels":[\{"left":600,"top":0,"right":1000,"bottom":300}]}
  """

pub fn ratio_json(width: Int, height: Int) -> Text {
  json.object().put("width", width).put("height", height).finish()
}

pub fn put_social(width: Int, height: Int, by: TestClient = director()) -> Reply {
  layout = """
    \{"ratio":{ratio_json(width, height)},"baseline":900,
    "product_area":\{"left":100,"top":100,"right":900,"bottom":950}}
    """
  by.put("/shapes/social", layout)
}

pub fn set_optional(shape: Str, is_optional: Bool, by: TestClient = director()) -> Reply {
  by.put("/shapes/{shape}/optional", json.object().put("optional", is_optional).finish())
}

// Returns the JSON of the layout that's at that position in the list of shapes.
pub fn layout_at(at: Int) -> Text { director().get("/shapes").json_at("shapes.{at}.layout") }

pub fn optional_settings() -> List<Text> {
  column(retoucher().get("/shapes"), "shapes", "optional")
}

pub fn make_draft(product: Str = "boot") -> Reply {
  retoucher().post("/products/{product}/draft", "")
}

pub fn draft_id(product: Str = "boot") -> Text { make_draft(product).text_at("draft") }

// Submits that version of the red and the blue photo, and returns the id of their draft.
pub fn draft_boot(version: Int) -> Text {
  for color in ["red", "blue"] { _ = submit(color, roomy_photo("{color}-{version}.jpg")) }
  draft_id()
}

// A list that's none is left out of the body.
fn naming(take body: json.Writer, drop: List<Text>?, drop_colors: List<Text>?) -> Text {
  if drop is some(shapes) { body = body.put("drop", shapes) }
  if drop_colors is some(colors) { body = body.put("drop_colors", colors) }
  body.finish()
}

pub fn release(
  draft: Str,
  drop: List<Text>? = none,
  drop_colors: List<Text>? = none,
  product: Str = "boot",
  by: TestClient = director(),
) -> Reply {
  body = naming(json.object().put("draft", draft), drop, drop_colors)
  by.post("/products/{product}/release", body)
}

pub fn undo(
  id: Str,
  drop: List<Text>? = none,
  drop_colors: List<Text>? = none,
  product: Str = "boot",
  by: TestClient = director(),
) -> Reply {
  body = naming(json.object().put("release", id), drop, drop_colors)
  by.post("/products/{product}/undo", body)
}

pub fn storefront(product: Str = "boot") -> Reply { anonymous().get("/storefront/{product}") }

// `body` is what the storefront got once it was released.
pub data Served { id: Text, body: Text }

pub fn draft_and_release(product: Str = "boot") -> Served {
  id = draft_id(product)
  expect release(id, product: product).status() == 200
  Served { id, body: storefront(product).body }
}

pub fn release_photo(photo: Photo, product: Str = "boot") -> Served {
  expect submit("red", photo, product).status() < 300
  draft_and_release(product)
}

pub type Upheaval =
  | replace_photo
  | resubmit_photo
  | add_color
  | remove_color
  | add_shape
  | replace_shape
  | remove_shape

// Call this on a boot that comes in red and blue.
pub fn cause(upheaval: Upheaval) {
  reply = match upheaval {
    :replace_photo => submit("red", roomy_photo("red-2.jpg"))
    :resubmit_photo => submit("red", roomy_photo("red-1.jpg"))
    :add_color => submit("green", roomy_photo("green-1.jpg"))
    :remove_color => retoucher().delete("/products/boot/photos/blue")
    :add_shape => director().put("/shapes/wide", wide_layout)
    :replace_shape => director().put("/shapes/banner", wide_layout)
    :remove_shape => director().delete("/shapes/tall")
  }

  expect reply.status() < 300
}

// Returns that field of each item in one of the reply's lists.
pub fn column(reply: Reply, list: Str, field: Str) -> List<Text> {
  List.filled_by(reply.int_at("{list}.size"), at => reply.text_at("{list}.{at}.{field}"))
}
