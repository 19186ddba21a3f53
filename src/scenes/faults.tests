// Crashes, disk faults and lost replies in the middle of a write.
import server/scenarios { Reply }
import ../main { with_server }
import ../samples { one_jpg, roomy_photo, two_jpg }
import ./expectations { version_in }
import ./requests {
  draft_boot, previous, release, release_photo, show_product, storefront, submit, undo,
}

with scenarios

fn shows_replacement(product: Reply) -> Bool {
  product.text_at("colors.0.photo.image") == "red-2.jpg"
}

// Call this with the reply to replacing the red photo, and the id of the draft from before that.
fn expect_draft_goes_with_photo(reply: Reply, id: Str) {
  seen = show_product()
  expect shows_replacement(seen) or reply.end is not :status(200)
  expect (seen.json_at("status.draft") == "null") == shows_replacement(seen)

  // A write whose outcome is unknown may show up late, but not after a later write.
  status = release(id).status()
  is_replaced = shows_replacement(show_product())
  expect is_replaced or not shows_replacement(seen)
  expect status == if is_replaced { 409 } else { 200 }
}

test "whatever fails as a photo is replaced, its old draft doesn't outlive it" {
  with_server(() => {
    id = draft_boot(1)
    expect_draft_goes_with_photo(simulate(() => submit("red", roomy_photo("red-2.jpg"))), id)
  })
}

test "a photo that's saved after its request has failed still voids the draft" {
  with_server(() => {
    id = draft_boot(1)
    reply = simulate(
      replay: "task_panic(Disk.sync_yielding, 1), cancel(Disk.sync_yielding, 2)",
      () => submit("red", roomy_photo("red-2.jpg")),
    )

    expect reply.text_at("error") == "unsure"
    expect_draft_goes_with_photo(reply, id)
    expect shows_replacement(show_product())
  })
}

test "whatever fails during a release, a whole set is served, and a retry finishes it" {
  with_server(() => {
    _ = release(draft_boot(1))
    id = draft_boot(2)
    reply = simulate(() => release(id))

    served = version_in(storefront())
    expect served == "2" or (served == "1" and reply.end is not :status(200))
    expect release(id).status() == 200 and version_in(storefront()) == "2"
  })
}

test "whatever fails during an undo, a whole set is served, and a retry finishes it" {
  with_server(() => {
    (a, b) = (release_photo(one_jpg), release_photo(two_jpg))
    reply = simulate(() => undo(b.id))

    served = storefront().body
    expect served == a.body or (served == b.body and reply.end is not :status(200))

    // A write whose outcome is unknown may show up late, so even then the retry may be a repeat.
    retry = undo(b.id)
    expect (retry.status() == 200 and served == b.body) or retry.text_at("error") == "not_serving"
    expect storefront().body == a.body and previous() is none
  })
}
