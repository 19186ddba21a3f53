// What drafting says when photos lack background, or would be too large with it.
import json
import server/scenarios { Reply }
import ../geometry { Coordinate, Rect }
import ../main { with_server }
import ../photo { Photo }
import ../samples {
  one_jpg, photo_of, rect, roomy_photo, short_for_banner, three_jpg, too_large_for_banner, two_jpg,
}
import ./expectations { expect_exactly }
import ./requests { column, director, make_draft, retoucher, set_optional, submit, withdraw }

with scenarios

// Its baseline is marked by mistake at that row, above the product's bottom.
fn mismarked(photo: Photo, y: Coordinate) -> Photo {
  Photo { ..photo, baseline: Rect { ..photo.baseline, y } }
}

// That entry of a too_large has just these members, and then the color's `shapes`.
fn expect_oversize(reply: Reply, at: Int, color: Str, image: Str, width: Int, height: Int) {
  shapes = json.decode<json.Tree>(reply.json_at("colors.{at}.shapes"))
  entry =
    json.object().put("color", color).put("image", image).put("width", width).put("height", height)
  expect reply.json_at("colors.{at}") == entry.put("shapes", shapes).finish()
}

fn expect_too_large(color: Str, image: Str, width: Int, height: Int) {
  refused = make_draft()
  expect refused.status() == 422 and refused.text_at("error") == "too_large"
  expect refused.int_at("colors.size") == 1
  expect_oversize(refused, 0, color, image, width, height)
  expect retoucher().get("/products/boot/draft").status() == 404
}

fn expect_needs_600_on_left(color: Str) {
  refused = make_draft()
  expect refused.status() == 422 and refused.text_at("error") == "needs_background"
  expect refused.int_at("colors.size") == 1 and refused.text_at("colors.0.color") == color
  expect refused.json_at("colors.0.extend") == `{"left":600,"top":0,"right":0,"bottom":0}`
}

// Each entry in that list of a color's shapes says this of its scale.
fn expect_matching(reply: Reply, list: Str, is_widened: Bool, matched_to: Text?) {
  for at in 0..reply.int_at("{list}.size") {
    expect reply.json_at("{list}.{at}.widened_to_match") == "{is_widened}"
    expect reply.json_at("{list}.{at}.matched_to") == json.encode(matched_to)
  }
}

test "a photo that's too tight gets an explanation, and no draft" {
  with_server(() => {
    _ = submit("red", photo_of(2000, 3000, rect(600, 1000, 600, 800)))
    refused = make_draft()
    expect refused.status() == 422 and refused.text_at("error") == "needs_background"
    expect refused.json_at("colors.0.extend") == `{"left":600,"top":0,"right":400,"bottom":0}`
    expect refused.text_at("colors.0.shapes.0.shape") == "banner"
    expect retoucher().get("/products/boot/draft").status() == 404

    _ = submit("red", photo_of(3000, 3000, rect(1200, 1000, 600, 800), "wider.jpg"))
    expect make_draft().json_at("colors.0.crops.banner") == json.encode(rect(0, 900, 3000, 1000))
  })
}

test "retouching a whole area is enough where its pieces would be too many" {
  with_server(() => {
    specks = List.filled_by(49, i => rect(10 * i, 2990, 5, 5))
    photo = roomy_photo("a.jpg")
    _ = submit("red", Photo { ..photo, exclude: specks + [rect(0, 0, 520, 2900)] })
    expect make_draft().json_at("colors.0.shapes.0.retouch")
      == json.encode([rect(500, 900, 20, 1000)])

    _ = submit("red", Photo { ..photo, image: "b.jpg", exclude: specks })
    expect make_draft().status() == 201
  })
}

test "no background is asked for while any color's image would be too large with it" {
  with_server(() => {
    _ = submit("red", too_large_for_banner("r.jpg"))
    _ = submit("blue", short_for_banner("b.jpg"))
    expect_too_large("red", "r.jpg", 112_500, 60_000)

    withdraw("red")
    expect_needs_600_on_left("blue")
  })
}

test "an image may be extended to just the limit" {
  with_server(() => {
    _ = submit("red", photo_of(99_401, 3000, rect(600, 1000, 600, 800), "a.jpg"))
    expect_too_large("red", "a.jpg", 100_001, 3000)

    _ = submit("red", photo_of(99_400, 3000, rect(600, 1000, 600, 800), "b.jpg"))
    expect_needs_600_on_left("red")

    mended = photo_of(100_000, 3000, rect(1200, 1000, 600, 800), "c.jpg")
    expect submit("red", mended).status() == 200 and make_draft().status() == 201
  })
}

test "the colors that are too large are listed in the product's order, whichever side it is" {
  with_server(() => {
    _ = submit("white", photo_of(4000, 100_000, rect(1700, 0, 600, 800), "w.jpg"))
    _ = submit("blue", short_for_banner("b.jpg"))
    _ = submit("amber", photo_of(100_000, 3000, rect(99_400, 1000, 600, 800), "a.jpg"))
    refused = make_draft()
    expect refused.text_at("error") == "too_large" and refused.int_at("colors.size") == 2
    expect_oversize(refused, 0, "white", "w.jpg", 4000, 100_212)
    expect_oversize(refused, 1, "amber", "a.jpg", 101_200, 3000)
  })
}

test "colors that share an image and need opposite sides can each extend their own copy" {
  with_server(() => {
    _ = submit("red", photo_of(99_400, 3000, rect(600, 1000, 600, 800), "pair.jpg"))
    _ = submit("blue", photo_of(99_400, 3000, rect(98_200, 1000, 600, 800), "pair.jpg"))
    asked = make_draft()
    expect asked.int_at("colors.0.extend.left") == 600
      and asked.int_at("colors.1.extend.right") == 600

    _ = submit("red", photo_of(100_000, 3000, rect(1200, 1000, 600, 800), "left.jpg"))
    _ = submit("blue", photo_of(100_000, 3000, rect(98_200, 1000, 600, 800), "right.jpg"))
    expect make_draft().status() == 201
  })
}

// The owner decided that rule 3 in NOTES.md holds of each request alone.
test "each shape's background is asked for, even if one image couldn't hold it all" {
  with_server(() => {
    for name in ["tall", "banner"] { _ = director().delete("/shapes/{name}") }
    for (name, left, right) in [("to-right", 970, 1000), ("to-left", 0, 30)] {
      _ = director().put(
        "/shapes/{name}",
        """
          \{"ratio":\{"width":51,"height":1},"baseline":900,
          "product_area":\{"left":{left},"top":100,"right":{right},"bottom":950}}
          """,
      )
    }

    _ = set_optional("to-left", true)
    _ = submit("red", photo_of(99_100, 3000, rect(49_250, 1000, 600, 800), "a.jpg"))
    asked = make_draft()
    expect asked.int_at("colors.0.extend.left") == 685
    expect asked.int_at("left_out.0.colors.0.extend.right") == 685

    _ = submit("red", photo_of(99_785, 3000, rect(49_935, 1000, 600, 800), "b.jpg"))
    draft = make_draft()
    expect draft.status() == 201 and draft.text_at("left_out.0.reason") == "too_large"
  })
}

test "a color that's too large points to the one that set the scale" {
  with_server(() => {
    _ = submit("red", photo_of(12_000, 8000, rect(5250, 3000, 1500, 2000), "big.jpg"))
    _ = submit("blue", mismarked(one_jpg, 1000))
    expect_too_large("red", "big.jpg", 117_261, 39_090)
    refused = make_draft()
    expect column(refused, "colors.0.shapes", "shape") == ["square", "tall", "banner"]
    expect_matching(refused, "colors.0.shapes", true, "blue")
    expect refused.json_at("colors.0.shapes.2.extend")
      == `{"left":52631,"top":30178,"right":52630,"bottom":909}`

    _ = set_optional("banner", true)
    rest = make_draft()
    expect rest.status() == 422 and rest.text_at("error") == "needs_background"
    expect column(rest, "left_out", "shape") == ["banner"]
    expect rest.text_at("left_out.0.reason") == "too_large"
    expect column(rest, "left_out.0.colors", "color") == ["red"]
    expect rest.int_at("left_out.0.colors.0.width") == 117_261
    expect rest.int_at("left_out.0.colors.0.height") == 39_087
    expect rest.json_at("left_out.0.colors.0.shapes") == "[{refused.json_at("colors.0.shapes.2")}]"
  })
}

test "a color that was widened points to the first of those that set the scale" {
  with_server(() => {
    _ = submit("red", one_jpg)
    _ = submit("blue", mismarked(two_jpg, 1690))
    _ = submit("tan", mismarked(three_jpg, 1690))
    refused = make_draft()
    expect refused.status() == 422 and refused.text_at("error") == "needs_background"
    expect column(refused, "colors", "color") == ["red", "blue", "tan"]
    expect column(refused, "colors.0.shapes", "shape") == ["banner"]
    expect refused.json_at("colors.0.extend") == `{"left":958,"top":0,"right":958,"bottom":0}`
    expect_matching(refused, "colors.0.shapes", true, "blue")
    for at in 1..3 {
      expect column(refused, "colors.{at}.shapes", "shape") == ["square", "tall", "banner"]
      expect_matching(refused, "colors.{at}.shapes", false, none)
    }
  })
}

test "the two refusals have just these members, and the same shapes" {
  extend = `"extend":{"left":600,"top":0,"right":0,"bottom":0}`
  shapes = `"shapes":[{"shape":"banner",`
    + extend
    + `,"retouch":[],"widened_to_match":false,"matched_to":null}]`
  needs_background = `{"error":"needs_background","message":"some photos need more background",`
    + `"colors":[{"color":"red","image":"left.jpg",`
    + "{extend},{shapes}"
    + `}],"left_out":[]}`
  too_large = `{"error":"too_large","message":"some images would be too large with the background `
    + `that they need","colors":[{"color":"red","image":"left.jpg","width":100001,"height":3000,`
    + shapes
    + `}],"left_out":[]}`
  with_server(() => {
    _ = submit("red", short_for_banner("left.jpg"))
    expect_exactly(make_draft(), 422, needs_background)

    _ = submit("red", Photo { ..short_for_banner("left.jpg"), width: 99_401 })
    expect_exactly(make_draft(), 422, too_large)
  })
}
