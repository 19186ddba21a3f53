// The list of products that lack background.
import server/scenarios { anonymous }
import ../photo { Photo }
import ../samples { roomy_photo, short_for_banner, short_for_tall_and_banner, too_large_for_banner }
import ./expectations { expect_conflict, expect_retouching }
import ./requests {
  director, draft_and_release, make_draft, retouching, set_optional, submit, with_optional_banner,
  withdraw,
}

with scenarios

test "the retouching list has each product that's short for some shape" {
  with_optional_banner(() => {
    _ = submit("red", short_for_tall_and_banner("hat.jpg"), "hat")
    _ = submit("red", roomy_photo("bag.jpg"), "bag")
    _ = submit("red", short_for_banner("boot.jpg"))
    expect_retouching(retouching(), [
      ("boot", ["banner"], false),
      ("hat", ["tall", "banner"], true),
    ])

    first = retouching("?limit=1")
    expect_retouching(first, [("boot", ["banner"], false)])
    second = retouching("?limit=1&from={first.text_at("next")}")
    expect_retouching(second, [("hat", ["tall", "banner"], true)])
    expect second.json_at("next") == "null" and director().get("/drafts").int_at("drafts.size") == 0

    _ = set_optional("banner", false)
    expect_retouching(retouching(), [("boot", ["banner"], true), ("hat", ["tall", "banner"], true)])
    _ = director().delete("/shapes/banner")
    expect_retouching(retouching(), [("hat", ["tall"], true)])
    expect anonymous().get("/retouching").status() == 401
  })
}

test "the retouching list goes by the photos as they stand, whatever was released" {
  with_optional_banner(() => {
    _ = submit("red", short_for_banner("red.jpg"))
    _ = draft_and_release()
    expect_retouching(retouching(), [("boot", ["banner"], false)])

    withdraw("red")
    expect_retouching(retouching(), [])

    _ = submit("red", roomy_photo("pair.jpg"))
    _ = submit("blue", Photo { ..roomy_photo("pair.jpg"), width: 4100 })
    expect_conflict(make_draft(), "mixed_image_sizes")
    expect_retouching(retouching(), [])

    _ = submit("green", too_large_for_banner("rug.jpg"))
    expect_retouching(retouching(), [("boot", ["banner"], false)])
  })
}
