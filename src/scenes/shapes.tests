// Adding, replacing and removing shapes, and the limit on their ratios.
import server/scenarios
import ../main { with_server }
import ../samples { photo_of, rect }
import ./expectations { expect_conflict }
import ./requests {
  crash_and_restart, director, draft_boot, layout_at, make_draft, put_social, ratio_json, release,
  retoucher, submit, wide_layout,
}

with scenarios

// Each has a part of `wide_layout`, what to put in its place, and the reason to expect.
const bad_layouts: List<(Text, Text, Text)> = [
  ("1080", "0", "ratio.height"),
  ("800", "900", "the baseline must be between"),
  ("800", "100", "the baseline must be between"),
  (`"left":600`, `"left":599`, "a label can't overlap the product area"),
  (`"left":100`, `"left":600`, "left < right"),
]

// Each has the ratio that's asked for, and the one that's offered in its place.
const fine_ratios: List<((Int, Int), (Int, Int))> = [
  ((628, 1200), (11, 21)),
  ((728, 90), (186, 23)),
  ((27, 26), (26, 25)),
  ((51, 50), (1, 1)),  // 26:25 is just as close.
  ((10_000, 27), (7037, 19)),
]

test "an art director adds, replaces and removes shapes" {
  with_server(() => {
    expect retoucher().put("/shapes/wide", wide_layout).status() == 403
    expect retoucher().delete("/shapes/tall").status() == 403
    expect director().put("/shapes/wide", wide_layout).status() == 201
    expect director().put("/shapes/wide", wide_layout.replace("800", "850")).status() == 200
    for name in ["square", "tall", "banner"] {
      expect director().delete("/shapes/{name}").status() == 204
    }

    expect director().delete("/shapes/tall").status() == 404
    expect_conflict(director().delete("/shapes/wide"), "last_shape")

    crash_and_restart()
    listed = retoucher().get("/shapes")
    expect listed.int_at("shapes.size") == 1 and listed.int_at("shapes.0.layout.baseline") == 850
    expect listed.json_at("shapes.0.layout.ratio") == `{"width":16,"height":9}`
  })
}

test "a shape that no product could fit is refused, with the reason" {
  with_server(() => {
    for (good, bad, reason) in bad_layouts {
      reply = director().put("/shapes/wide", wide_layout.replace(good, bad))
      expect reply.status() == 400 and reply.contains(reason)
    }
  })
}

test "a shape has at most 10 labels" {
  (count, status) = each((10, 201), (11, 400))
  with_server(() => {
    labels = List.filled(count, `{"left":0,"top":0,"right":50,"bottom":50}`).join(",")
    layout = layout_at(0).replace(`"labels":[]`, "\"labels\":[{labels}]")
    expect director().put("/shapes/labeled", layout).status() == status
  })
}

test "there are at most 20 shapes" {
  with_server(() => {
    for i in 3..20 {
      expect director().put("/shapes/s{i}", wide_layout).status() == 201
    }

    expect_conflict(director().put("/shapes/extra", wide_layout), "too_many_shapes")
    expect put_social(1200, 628).text_at("error") == "ratio_too_fine"
    expect director().put("/shapes/tall", wide_layout).status() == 200
  })
}

test "a ratio that's too fine is refused, and changes nothing" {
  with_server(() => {
    id = draft_boot(1)
    shapes = director().get("/shapes").body
    refused = put_social(1200, 628)
    expect refused.status() == 422 and refused.text_at("error") == "ratio_too_fine"
    expect refused.json_at("nearest") == ratio_json(21, 11)
    expect put_social(1200, 628, by: retoucher()).status() == 403

    fine_layout = wide_layout.replace("1080", "1081")
    expect director().put("/shapes/banner", fine_layout).text_at("error") == "ratio_too_fine"
    expect director().put("/shapes/banner", fine_layout.replace("800", "900")).status() == 400
    expect director().get("/shapes").body == shapes and release(id).status() == 200
  })
}

test "the nearest ratio is offered, and is then accepted" {
  with_server(() => {
    _ = put_social(2, 1)
    for (asked, nearest) in fine_ratios {
      refused = put_social(asked.0, asked.1)
      expect refused.status() == 422 and refused.text_at("error") == "ratio_too_fine"
      expect refused.json_at("nearest") == ratio_json(nearest.0, nearest.1)
      expect put_social(nearest.0, nearest.1).status() == 200
    }
  })
}

test "a ratio is saved if one of its lowest terms is 25 or less" {
  (asked, saved) = each(
    ((1920, 1080), (16, 9)),
    ((1200, 630), (40, 21)),
    ((970, 250), (97, 25)),
    ((25, 26), (25, 26)),
    ((10_000, 1), (10_000, 1)),
  )

  with_server(() => {
    expect put_social(asked.0, asked.1).status() == 201
    expect director().get("/shapes").json_at("shapes.3.layout.ratio")
      == ratio_json(saved.0, saved.1)
  })
}

test "ordinary photos need no more background at the ratio that's offered for 1200:628" {
  with_server(() => {
    offered = put_social(1200, 628)
    expect put_social(offered.int_at("nearest.width"), offered.int_at("nearest.height")).status()
      == 201
    for height in [777, 796, 814, 833, 851] {
      photo = photo_of(6000, 4000, rect(2700, 1600, 600, height), "{height}.jpg")
      expect submit("c{height}", photo).status() == 201
    }

    draft = make_draft()
    expect draft.status() == 201
    expect List.filled_by(5, at => draft.int_at("colors.{at}.crops.social.width"))
      == [1869, 1911, 1953, 1995, 2037]
  })
}
