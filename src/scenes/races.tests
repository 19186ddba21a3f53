// Requests that arrive at the same time.
import tasks
import server/scenarios
import ../main { with_server }
import ../samples { narrowed_one_jpg, one_jpg, roomy_photo, short_for_banner, two_jpg }
import ./expectations { expect_conflict, expect_shapes, expect_would_drop_colors, version_in }
import ./requests {
  director, draft_boot, draft_id, is_up_to_date, make_draft, optional_settings, previous, release,
  release_photo, set_optional, storefront, submit, undo, wide_layout, with_optional_banner,
  withdraw,
}

with scenarios

test "colors that are submitted at once are all kept, and two requests make one draft" {
  with_server(() => {
    drafts = simulate(only: [], () => {
      _ = tasks.map_index(3, i => submit("c{i}", roomy_photo()))
      tasks.map_index(2, _ => make_draft())
    })

    expect drafts.map(draft => draft.status()).sorted() == [200, 201]
    expect drafts[0].body == drafts[1].body and drafts[0].int_at("colors.size") == 3
  })
}

test "when art directors act at once, one shape stays required" {
  with_server(() => {
    replies = simulate(only: [], () => tasks.map_index(3, i => match i {
      0 => set_optional("square", true)
      1 => set_optional("tall", true)
      else => director().delete("/shapes/banner")
    }))

    expect replies.count(reply => reply.status() == 409) == 1
    expect optional_settings().count(setting => setting == "false") == 1
  })
}

test "when a release races a new photo, the storefront gets one whole, reviewed set" {
  with_server(() => {
    _ = release(draft_boot(1))
    id = draft_boot(2)
    replies = simulate(only: [], () => tasks.map_index(4, i => match i {
      0 => release(id)
      1 => submit("red", roomy_photo("red-3.jpg"))
      2 => make_draft()
      else => storefront()
    }))

    expect replies[0].status() is 200 | 409 and replies[1].status() == 200
    is_released = replies[0].status() == 200
    expect version_in(storefront()) == if is_released { "2" } else { "1" }
    expect version_in(replies[3]) == "1" or (is_released and version_in(replies[3]) == "2")

    draft = director().get("/products/boot/draft")
    expect draft.status() == 404 or draft.text_at("colors.0.image") == "red-3.jpg"
  })
}

test "when a release races a change of shapes, the storefront gets the shapes that were reviewed" {
  with_server(() => {
    id = draft_boot(1)
    reviewed = director().get("/products/boot/draft")
    replies = simulate(only: [], () => tasks.map_index(3, i => match i {
      0 => release(id)
      1 => director().put("/shapes/banner", wide_layout)
      else => make_draft()
    }))

    expect replies[0].status() is 200 | 409 and replies[1].status() == 200
    if replies[0].status() == 200 {
      expect storefront().json_at("shapes") == reviewed.json_at("shapes")
      expect storefront().json_at("colors") == reviewed.json_at("colors")
    } else {
      expect storefront().status() == 404
    }

    draft = director().get("/products/boot/draft")
    current = director().get("/shapes").json_at("shapes").replace(`"optional":false,`, "")
    expect draft.status() == 404 or draft.json_at("shapes") == current
  })
}

test "when a release races making its missing shape required, one of them comes first" {
  with_optional_banner(() => {
    served = release_photo(one_jpg).body
    expect_shapes(storefront(), ["square", "tall", "banner"])
    _ = submit("blue", short_for_banner("blue.jpg"))
    id = draft_id()
    replies = simulate(only: [], () => tasks.map_index(2, i => {
      if i == 0 { return release(id, drop: ["banner"]) }
      expect set_optional("banner", false).status() == 200
      storefront()
    }))

    // Nothing changes on the storefront once the banner is required.
    expect storefront().body == replies[1].body and not is_up_to_date()
    if replies[0].status() == 200 {
      expect_shapes(storefront(), ["square", "tall"])
    } else {
      expect_conflict(replies[0], "void_draft")
      expect storefront().body == served
    }
  })
}

test "when art directors undo at once, just one step is undone" {
  with_server(() => {
    ids = [1, 2, 3].map(version => release(draft_boot(version)).text_at("release"))
    replies = simulate(only: [], () => tasks.map_index(4, i => match i {
      0 | 1 => undo(ids[2])
      2 => undo(ids[1])
      else => storefront()
    }))

    expect replies[..2].map(reply => reply.status()).sorted() == [200, 409]
    expect replies[2].status() == 409 and version_in(replies[3]) is "2" | "3"
    expect version_in(storefront()) == "2" and previous() is none
  })
}

test "when an undo races a release, the new set is served and the one before it is kept" {
  with_server(() => {
    (a, b) = (release_photo(one_jpg), release_photo(two_jpg))
    id = draft_boot(3)
    replies = simulate(only: [], () => {
      tasks.map_index(2, i => if i == 0 { undo(b.id) } else { release(id) })
    })

    expect replies[1].status() == 200 and storefront().body == replies[1].body
    if replies[0].status() == 200 {
      expect replies[0].body == a.body and previous() == a.id
    } else {
      expect_conflict(replies[0], "not_serving")
      expect previous() == b.id
    }
  })
}

test "when an undo races a release, a color that it brings back isn't lost unnamed" {
  with_server(() => {
    _ = submit("blue", one_jpg)
    a = release_photo(one_jpg)
    withdraw("blue")
    b = release(draft_id(), drop_colors: ["blue"]).text_at("release")
    id = draft_id()
    replies = simulate(only: [], () => {
      tasks.map_index(2, i => if i == 0 { undo(b) } else { release(id) })
    })

    if replies[0].status() == 200 {
      expect_would_drop_colors(replies[1], ["blue"])
      expect storefront().body == a.body
    } else {
      expect_conflict(replies[0], "not_serving")
      expect replies[1].status() == 200 and previous() == a.id
    }
  })
}

test "when an undo races the resizing of its image, just one of them succeeds" {
  with_server(() => {
    (a, b) = (release_photo(one_jpg), release_photo(two_jpg))
    replies = simulate(only: [], () => {
      tasks.map_index(2, i => if i == 0 { undo(b.id) } else { submit("red", narrowed_one_jpg) })
    })

    if replies[0].status() == 200 {
      expect_conflict(replies[1], "image_in_use")
      expect storefront().body == a.body
    } else {
      expect_conflict(replies[0], "image_resized")
      expect replies[1].status() == 200 and storefront().body == b.body
    }
  })
}
