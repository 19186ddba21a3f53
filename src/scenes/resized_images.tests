// The images that stop an undo, since they've been submitted at another size.
import server/scenarios
import ../main { with_server }
import ../photo { Photo }
import ../samples {
  Hue, narrowed_one_jpg, one_jpg, photo_of, rect, roomy_photo, three_jpg, two_jpg,
}
import ./expectations { expect_back_at, expect_conflict, expect_resized }
import ./requests {
  column, crash_and_restart, director, draft_and_release, layout_at, make_draft, previous,
  ratio_json, release_photo, retoucher, set_optional, storefront, submit, undo, withdraw,
}

with scenarios

type Take = Int where 1 <= it <= 3

type Slip = correct | wider | taller

type Handling = put(Hue, Take, Slip) | remove(Hue)

type Handlings = List<Handling> where it.size <= 10

// Each take has an image and a size of its own.
fn take_of(number: Take, slip: Slip = :correct) -> Photo {
  width = 4000 + 10 * number + if slip is :wider { 1 } else { 0 }
  height = 3000 + 10 * number + if slip is :taller { 1 } else { 0 }
  Photo { ..[one_jpg, two_jpg, three_jpg][number - 1], width, height }
}

test "a refused undo lists each image to put back, once, in the kept release's order" {
  with_server(() => {
    for color in ["red", "blue"] { _ = submit(color, one_jpg) }
    _ = submit("tan", three_jpg)
    a = draft_and_release()
    for color in ["red", "blue", "tan"] { _ = submit(color, two_jpg) }
    b = draft_and_release()
    _ = submit("tan", Photo { ..three_jpg, width: 4001 })
    _ = submit("red", Photo { ..one_jpg, width: 4001 })
    for color in ["tan", "red"] { _ = submit(color, two_jpg) }
    expect_resized(undo(b.id), ["one.jpg", "three.jpg"])

    _ = submit("red", one_jpg)
    expect_resized(undo(b.id), ["three.jpg"])

    _ = submit("tan", three_jpg)
    expect_back_at(undo(b.id), a)
  })
}

test "an undo is refused until an image that was resized is put back" {
  with_server(() => {
    (a, b) = (release_photo(one_jpg), release_photo(two_jpg))
    expect submit("red", narrowed_one_jpg).status() == 200
    expect_conflict(undo(b.id), "image_resized")

    // The file is still narrow, though no photo names it.
    expect submit("red", three_jpg).status() == 200
    crash_and_restart()
    expect_conflict(undo(b.id), "image_resized")
    expect storefront().body == b.body and previous() == a.id

    _ = submit("red", Photo { ..one_jpg, exclude: [rect(0, 0, 9, 9)] })
    expect_back_at(undo(b.id), a)

    // It's the served images that can't be resized.
    expect_conflict(submit("red", narrowed_one_jpg), "image_in_use")
    expect submit("red", Photo { ..two_jpg, width: 4100 }).status() == 200
  })
}

test "drafting and changing the shapes don't forget a resize, and any color can put it back" {
  with_server(() => {
    (a, b) = (release_photo(one_jpg), release_photo(two_jpg))
    _ = submit("red", Photo { ..one_jpg, width: 4001 })
    _ = submit("red", two_jpg)
    wide = layout_at(0).replace(ratio_json(1, 1), ratio_json(16, 9))
    expect director().put("/shapes/wide", wide).json_at("layout.ratio") == ratio_json(16, 9)
    expect set_optional("wide", true).status() == 200 and make_draft().status() == 201
    expect director().delete("/shapes/wide").status() == 204
    crash_and_restart()
    expect_resized(undo(b.id), ["one.jpg"])

    expect submit("blue", one_jpg).status() == 201
    withdraw("blue")
    expect_back_at(undo(b.id), a)
  })
}

test "an undo is refused while colors disagree about the size of one of its images" {
  with_server(() => {
    (a, b) = (release_photo(one_jpg), release_photo(two_jpg))
    _ = submit("blue", Photo { ..one_jpg, height: 3001 })
    _ = submit("red", one_jpg)
    expect_conflict(undo(b.id), "image_resized")

    withdraw("blue")
    expect_back_at(undo(b.id), a)
  })
}

test "a resized image only stops an undo to the release that has it" {
  with_server(() => {
    _ = release_photo(one_jpg)
    b = release_photo(two_jpg)
    c = release_photo(Photo { ..one_jpg, width: 4100 })
    _ = submit("red", Photo { ..two_jpg, width: 4100 }, "hat")
    expect_back_at(undo(c.id), b)
  })
}

test "a size that was submitted and withdrawn before the kept release doesn't stop an undo" {
  with_server(() => {
    _ = submit("red", one_jpg)
    _ = submit("blue", photo_of(2000, 1500, rect(850, 500, 300, 400), "one.jpg"))
    withdraw("blue")
    (a, b) = (draft_and_release(), release_photo(two_jpg))
    expect_back_at(undo(b.id), a)
  })
}

test "image_resized lists just the images in the way, and putting those back ends it" (
  takes: [Take; 3],
  handlings: Handlings,
) {
  with_server(() => {
    for hue in Hue.all { _ = submit(hue.name, take_of(takes[Int(hue)])) }
    a = draft_and_release()
    for hue in Hue.all { _ = submit(hue.name, roomy_photo("later.jpg")) }
    b = draft_and_release()

    // These have the takes that were last submitted wrongly, and each color's photo if it's wrong.
    var last_wrong = Set<Int>(), now_wrong = Map<Text, Int>()
    for handling in handlings {
      match handling {
        :put(hue, number, slip) => {
          expect submit(hue.name, take_of(number, slip)).status() < 300
          _ = (last_wrong.swap_remove(number), now_wrong.swap_remove(hue.name))
          if slip is not :correct {
            _ = last_wrong.add(number)
            now_wrong[hue.name] = number
          }
        }
        :remove(hue) => {
          _ = retoucher().delete("/products/boot/photos/{hue.name}")
          _ = now_wrong.swap_remove(hue.name)
        }
      }
    }

    var in_the_way = List<Take>()
    for number in takes {
      if last_wrong.has(number) or now_wrong.values().has(number) { in_the_way.push_unique(number) }
    }

    reply = undo(b.id)
    if in_the_way.is_empty() { return expect_back_at(reply, a) }
    expect_conflict(reply, "image_resized")
    expect column(reply, "images", "image") == in_the_way.map(number => take_of(number).image)

    // Just the images that the reply lists are put back, at the sizes that it gives.
    for at, image in column(reply, "images", "image") {
      for color, number in now_wrong {
        if take_of(number).image == image { withdraw(color) }
      }

      (width, height) = (reply.int_at("images.{at}.width"), reply.int_at("images.{at}.height"))
      expect submit("spare", Photo { ..roomy_photo(image), width, height }).status() < 300
    }

    expect_back_at(undo(b.id), a)
  })
}
