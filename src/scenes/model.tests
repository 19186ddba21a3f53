// A plain model of the service, which is compared with the server after each action. It's written
// from SPEC.md, NOTES.md and README.md, and shares no code with the server.
import json
import server/scenarios { Reply }
import ../main { with_server }
import ../samples { Hue, photo_of, rect }
import ./expectations {
  expect_conflict, expect_retouching, expect_shapes, expect_would_drop_colors,
  expect_would_drop_shapes,
}
import ./requests {
  column, crash_and_restart, director, is_up_to_date, make_draft, previous, release, retoucher,
  retouching, set_optional, show_product, storefront, submit, undo,
}

with scenarios

// There are few names, so that actions often meet, and every photo and shape gives a different
// crop.
pub type Item = boot | hat
pub type Slot = square | tall | banner | wide
pub type Zoom = Int where 1 <= it <= 2
pub type Stretch = Int where 1 <= it <= 3

pub type Action =
  | submit(Item, Hue, Zoom)
  | submit_cramped(Item, Hue)
  | submit_tight(Item, Hue)
  | resubmit(Item, Hue)
  | withdraw(Item, Hue)
  | reshape(Slot, Stretch)
  | drop_shape(Slot)
  | set_optional(Slot, Bool)
  | draft(Item)
  | release_latest(Item)
  | release_naming_shape(Item, Slot)
  | release_naming_colors(Item, List<Hue>)
  | release_first(Item)
  | draft_and_release(Item)
  | undo_served(Item)
  | undo_naming_shape(Item, Slot)
  | undo_naming_colors(Item, List<Hue>)
  | undo_latest(Item)
  | crash

type Actions = List<Action> where it.size <= 16

// The product is 600 by 800 pixels times `zoom`, and `x` is how far it is from the left.
data ModelPhoto { color: Text, x: Int, zoom: Int }

// The size of a crop around a product of 600 by 800. `is_starting` tells two layouts of one size
// apart.
data ModelShape { name: Text, width: Int, height: Int, is_starting: Bool = true }

// `shapes` includes those that were left out.
data ModelSet { id: Text, photos: List<ModelPhoto>, shapes: List<ModelShape> }

// Only the left side is ever short.
fn ModelPhoto.is_short(self, shape: ModelShape) -> Bool {
  @x + 300 * @zoom < shape.width * @zoom / 2
}

fn unmade(shapes: [ModelShape], photos: [ModelPhoto]) -> List<Text> {
  shapes.filter(shape => photos.any(photo => photo.is_short(shape))).map(shape => shape.name)
}

fn ModelSet.left_out(self) -> List<Text> { unmade(@shapes, @photos) }

fn ModelSet.made(self) -> List<ModelShape> {
  @shapes.filter(shape => not @left_out().has(shape.name))
}

data ModelProduct {
  photos: List<ModelPhoto> = [],
  draft: ModelSet? = none,
  release: ModelSet? = none,
  previous: ModelSet? = none,
  draft_ids: List<Text> = [],
}

data Model {
  shapes: List<ModelShape> = [
    ModelShape { name: "square", width: 1000, height: 1000 },
    ModelShape { name: "tall", width: 750, height: 1125 },
    ModelShape { name: "banner", width: 3000, height: 1000 },
  ],
  optional: Set<Text> = Set(),
  products: List<ModelProduct> = [ModelProduct {}, ModelProduct {}],
  submissions: Int = 0,
}

fn Model.required(self) -> List<ModelShape> {
  @shapes.filter(shape => not @optional.has(shape.name))
}

fn Model.suits_shapes(self, set: ModelSet) -> Bool {
  set.shapes == @shapes and set.left_out().all(name => @optional.has(name))
}

fn Model.standing_draft(self, item: Item) -> ModelSet? {
  draft = try @products[Int(item)].draft
  if @suits_shapes(draft) { draft } else { none }
}

fn Model.submit(edit self, item: Item, new: ModelPhoto) {
  photo = photo_of(9000, 3000, rect(new.x, 500, 600 * new.zoom, 800 * new.zoom), "{new.x}.jpg")
  edit product = @products[Int(item)]
  at = product.photos.find_where(known => known.color == new.color)
  expect submit(new.color, photo, item.name).status() == if at is none { 201 } else { 200 }
  if at is some(index) { product.photos[index] = new } else { product.photos.push(new) }
  product.draft = none
  @submissions += 1
}

fn Model.resubmit(edit self, item: Item, color: Str) {
  photo = copy @products[Int(item)].photos.first_where(known => known.color == color) else return
  @submit(item, photo)
}

fn Model.withdraw(edit self, item: Item, color: Str) {
  edit product = @products[Int(item)]
  is_known = product.photos.any(photo => photo.color == color)
  expect retoucher().delete("/products/{item.name}/photos/{color}").status()
    == if is_known { 204 } else { 404 }
  product.photos.retain(photo => photo.color != color)
  if is_known { product.draft = none }
}

fn Model.reshape(edit self, name: Str, stretch: Int) {
  layout = """
    \{"ratio":\{"width":{2 * stretch},"height":2},"baseline":900,
    "product_area":\{"left":50,"top":100,"right":950,"bottom":950}}
    """
  new = ModelShape { name, width: 1000 * stretch, height: 1000, is_starting: false }
  at = @shapes.find_where(shape => shape.name == name)
  expect director().put("/shapes/{name}", layout).status() == if at is none { 201 } else { 200 }
  if at is some(index) { @shapes[index] = new } else { @shapes.push(new) }
}

fn Model.drop_shape(edit self, name: Str) {
  reply = director().delete("/shapes/{name}")
  if not @shapes.any(shape => shape.name == name) {
    expect reply.status() == 404
  } else if @required().all(shape => shape.name == name) {
    expect_conflict(reply, if @shapes.size == 1 { "last_shape" } else { "last_required_shape" })
  } else {
    expect reply.status() == 204
    @shapes.retain(shape => shape.name != name)
    @optional.retain(other => other != name)
  }
}

fn Model.set_optional(edit self, name: Str, is_optional: Bool) {
  reply = set_optional(name, is_optional)
  if not @shapes.any(shape => shape.name == name) {
    expect reply.status() == 404
  } else if is_optional and @required().all(shape => shape.name == name) {
    expect_conflict(reply, "last_required_shape")
  } else {
    expect reply.status() == 200
    if is_optional { _ = @optional.add(name) } else { @optional.retain(other => other != name) }
  }
}

fn expect_left_out(reply: Reply, shapes: [ModelShape], photos: [ModelPhoto]) {
  short = shapes.filter(shape => photos.any(photo => photo.is_short(shape)))
  expect column(reply, "left_out", "shape") == short.map(shape => shape.name)
  for at, shape in short {
    expect column(reply, "left_out.{at}.colors", "color")
      == photos.filter(photo => photo.is_short(shape)).map(photo => photo.color)
  }
}

fn Model.draft(edit self, item: Item) {
  (reply, standing) = (make_draft(item.name), @standing_draft(item))
  (required, optional) = (@required(), @shapes.filter(shape => @optional.has(shape.name)))
  edit product = @products[Int(item)]
  cramped = product.photos.filter(photo => required.any(shape => photo.is_short(shape)))
  if standing is some(draft) {
    expect reply.status() == 200 and reply.text_at("draft") == draft.id
  } else if product.photos.is_empty() {
    expect reply.status() == if product.release is none { 404 } else { 409 }
  } else if not cramped.is_empty() {
    expect reply.status() == 422 and reply.int_at("colors.size") == cramped.size
    for at, photo in cramped { expect reply.text_at("colors.{at}.color") == photo.color }
    expect_left_out(reply, optional, product.photos)
  } else {
    id = reply.text_at("draft")
    expect reply.status() == 201 and not product.draft_ids.has(id)
    product.draft = ModelSet { id, photos: product.photos, shapes: @shapes }
    product.draft_ids.push(id)
  }
}

fn ModelSet.colors_missing_from(self, next: ModelSet) -> List<Text> {
  staying = next.photos.map(photo => photo.color)
  @photos.map(photo => photo.color).filter(color => not staying.has(color))
}

fn Model.release(edit self, item: Item, id: Str, drop: List<Text> = [], hues: [Hue] = []) {
  named: List<Text> = hues.map(hue => hue.name)
  reply = release(id, drop, named, item.name)
  (status, standing) = (reply.status(), @standing_draft(item))
  edit product = @products[Int(item)]
  if product.release is some(serving) and serving.id == id {
    expect status == 200
  } else if standing is some(draft) and draft.id == id {
    served: List<ModelShape> = product.release.map(set => set.made()) else []
    lost = draft.left_out().filter(name => served.any(shape => shape.name == name))
    if lost.any(name => not drop.has(name)) { return expect_would_drop_shapes(reply, lost) }
    going: List<Text> = product.release.map(set => set.colors_missing_from(draft)) else []
    if going.any(color => not named.has(color)) { return expect_would_drop_colors(reply, going) }
    expect status == 200
    if product.release is some(set) and (set.photos != draft.photos or served != draft.made()) {
      product.previous = set
    }

    product.release = draft
    product.draft = none
  } else {
    expect status == if product.photos.is_empty() and product.release is none { 404 } else { 409 }
  }
}

fn ModelSet.has(self, name: Str) -> Bool { @made().any(shape => shape.name == name) }

fn Model.undo(edit self, item: Item, id: Str, drop: List<Text> = [], hues: [Hue] = []) {
  named: List<Text> = hues.map(hue => hue.name)
  reply = undo(id, drop, named, item.name)
  (names, required) = (@shapes.map(shape => shape.name), @required().map(shape => shape.name))
  edit product = @products[Int(item)]
  serving = product.release else {
    expect reply.status() == 404
    return
  }

  if serving.id != id { return expect_conflict(reply, "not_serving") }
  earlier = product.previous else return expect_conflict(reply, "nothing_to_undo")
  lost = names.filter(name => serving.has(name) and not earlier.has(name))
  if lost.any(name => required.has(name) or not drop.has(name)) {
    return expect_would_drop_shapes(reply, lost)
  }

  going = serving.colors_missing_from(earlier)
  if going.any(color => not named.has(color)) { return expect_would_drop_colors(reply, going) }
  expect_shows(reply, "release", earlier)
  product.release = earlier
  product.previous = none
}

fn Model.latest_id(self, item: Item) -> Text {
  @products[Int(item)].draft_ids.last() else "unknown"
}

fn Model.served_id(self, item: Item) -> Text { @products[Int(item)].release?.id else "unknown" }

fn Model.act(edit self, action: Action) {
  match action {
    :submit(item, hue, zoom) =>
      @submit(item, ModelPhoto { color: hue.name, x: 3000 + @submissions, zoom })
    :submit_cramped(item, hue) =>
      @submit(item, ModelPhoto { color: hue.name, x: @submissions, zoom: 1 })
    :submit_tight(item, hue) =>
      @submit(item, ModelPhoto { color: hue.name, x: 600 + @submissions, zoom: 1 })
    :resubmit(item, hue) => @resubmit(item, hue.name)
    :withdraw(item, hue) => @withdraw(item, hue.name)
    :reshape(slot, stretch) => @reshape(slot.name, stretch)
    :drop_shape(slot) => @drop_shape(slot.name)
    :set_optional(slot, is_optional) => @set_optional(slot.name, is_optional)
    :draft(item) => @draft(item)
    :release_latest(item) => @release(item, @latest_id(item))
    :release_naming_shape(item, slot) => @release(item, @latest_id(item), [slot.name])
    :release_naming_colors(item, hues) => @release(item, @latest_id(item), hues: hues)
    :release_first(item) =>
      @release(item, copy @products[Int(item)].draft_ids.first() else "unknown")
    :draft_and_release(item) => {
      @draft(item)
      @release(item, @latest_id(item))
    }
    :undo_served(item) => @undo(item, @served_id(item))
    :undo_naming_shape(item, slot) => @undo(item, @served_id(item), [slot.name])
    :undo_naming_colors(item, hues) => @undo(item, @served_id(item), hues: hues)
    :undo_latest(item) => @undo(item, @latest_id(item))
    :crash => crash_and_restart()
  }
}

fn expect_shows(reply: Reply, id_field: Str, expected: ModelSet?) {
  expect reply.status() == if expected is none { 404 } else { 200 }
  set = expected else return
  expect reply.text_at(id_field) == set.id
  expect reply.int_at("colors.size") == set.photos.size
  expect_shapes(reply, set.made().map(shape => shape.name))
  if id_field == "draft" { expect_left_out(reply, set.shapes, set.photos) }
  for at, ModelPhoto { color, x, zoom } in set.photos {
    expect reply.text_at("colors.{at}.color") == color
      and reply.text_at("colors.{at}.image") == "{x}.jpg"
    for shape in set.made() {
      (width, height) = (shape.width * zoom, shape.height * zoom)
      crop = rect(x + 300 * zoom - width / 2, 500 + 800 * zoom - height * 9 / 10, width, height)
      expect reply.json_at("colors.{at}.crops.{shape.name}") == json.encode(crop)
    }
  }
}

fn Model.expect_status(self, item: Item) {
  product = @products[Int(item)]
  set = product.release else return
  expect show_product(item.name).json_at("status.release.left_out") == json.encode(set.left_out())
  expect previous(item.name) == product.previous?.id
  expect is_up_to_date(item.name) == (@suits_shapes(set) and set.photos == product.photos)
}

fn Model.awaiting_retouching(self) -> List<(Text, List<Text>, Bool)> {
  entries = Item.all.map(item => {
    names = unmade(@shapes, @products[Int(item)].photos)
    ("{item.name}", names, names.any(name => not @optional.has(name)))
  })

  entries.filter(entry => not entry.1.is_empty())
}

// The boot starts with a release and a newer draft, since few short runs would get that far.
const opening: List<Action> = [
  :submit(:boot, :red, 1),
  :submit(:boot, :blue, 2),
  :draft(:boot),
  :release_latest(:boot),
  :submit(:boot, :red, 2),
  :draft(:boot),
  :submit(:hat, :red, 1),
]

// Takes the opening and then these actions, in both the server and the model.
pub fn expect_agreement(actions: [Action]) {
  with_server(() => {
    var model = Model {}
    for action in opening { model.act(action) }
    for action in actions {
      model.act(action)
      expect_retouching(retouching(), model.awaiting_retouching())
      for item in Item.all {
        model.expect_status(item)
        expect_shows(
          director().get("/products/{item.name}/draft"),
          "draft",
          model.standing_draft(item),
        )
        expect_shows(storefront(item.name), "release", model.products[Int(item)].release)
      }
    }
  })
}

// The hat is live without its banner, and the boot has a draft that would cost it its own.
const without_banners: List<Action> = [
  :set_optional(:banner, true),
  :submit_tight(:hat, :red),
  :draft(:hat),
  :release_latest(:hat),
  :submit_tight(:boot, :green),
  :draft(:boot),
]

// Both products have a release to go back to, and the hat's would cost it its banner.
const with_second_releases: List<Action> = [
  :release_naming_shape(:boot, :banner),
  :submit(:hat, :red, 1),
  :draft(:hat),
  :release_latest(:hat),
]

// Undoing the boot's release would cost it green, and releasing its draft would cost it red and
// blue.
const with_colors_at_stake: List<Action> = [
  :submit(:boot, :green, 1),
  :draft_and_release(:boot),
  :withdraw(:boot, :blue),
  :withdraw(:boot, :red),
  :draft(:boot),
]

test "drafts and releases agree with a plain model" (actions: Actions) {
  set_time_limit(120s)
  expect_agreement(actions)
}

test "sets that leave shapes out agree with a plain model" (actions: Actions) {
  set_time_limit(120s)
  expect_agreement(without_banners + actions)
}

test "undoing agrees with a plain model" (actions: Actions) {
  set_time_limit(120s)
  expect_agreement(without_banners + with_second_releases + actions)
}

test "losing colors agrees with a plain model" (actions: Actions) {
  set_time_limit(120s)
  expect_agreement(with_colors_at_stake + actions)
}
