// These tests break each rule in `State.rules` on purpose. The routes never do, so nothing else
// would notice if a rule were weakened or removed.
import ./access { retoucher_role }
import ./samples { colorways_of, photo_of, rect, roomy_photo, short_for_banner, square }
import ./scale { matching_steps }
import ./shape { Layout, Ratio }

// Returns the name of the rule that refuses this edit, if any does.
fn broken_rule(before: State, role: Int, make_edit: fn(edit State)) -> Text? {
  var after = copy before, tx = tx_as(role)
  make_edit(edit after)
  saved_state.run_rules(before, after, edit tx)
  tx.broken_rule.map(failure => "{failure.text()}")
}

fn tx_as(role: Int) -> Tx { saved_state.fake_tx("someone", Moment.epoch(), role) }

fn State.remove_tall(edit self) { @remove_shape(tx_as(director_role), "tall") }

test "only an art director changes the shapes" {
  expect broken_rule(State {}, director_role, state => state.remove_tall()) is none
  expect broken_rule(State {}, retoucher_role, state => state.remove_tall())
    == "only an art director changes the shapes"
}

test "only an art director makes a shape optional" {
  expect broken_rule(State {}, director_role, state => state.optional.push("tall")) is none
  expect broken_rule(State {}, retoucher_role, state => state.optional.push("tall"))
    == "only an art director changes the shapes"
}

test "at least one shape is required" {
  rule = "at least one shape is required"
  before = State { optional: ["tall", "banner"] }
  expect broken_rule(before, director_role, state => state.optional.push("square")) == rule
  expect broken_rule(before, director_role, state => { _ = state.shapes.remove(0) }) == rule
}

test "only a current shape is optional" {
  rule = "only a current shape is optional"
  before = State { optional: ["tall"] }
  expect broken_rule(before, director_role, state => state.remove_tall()) is none
  expect broken_rule(before, director_role, state => { _ = state.shapes.remove(1) }) == rule
  expect broken_rule(before, director_role, state => state.optional.push("poster")) == rule
}

test "a retoucher is refused even if a route lets them through" {
  var state = drafted()
  (tx, id) = (tx_as(retoucher_role), state.boot_draft().id)
  expect state.put_shape(tx, starting_shapes[0]) fails error.Error { status: 403, .. }
  expect state.remove_shape(tx, "tall") fails error.Error { status: 403, .. }
  expect state.set_optional(tx, "tall", true) fails error.Error { status: 403, .. }
  expect state.release(tx, "boot", id) fails error.Error { status: 403, .. }
  expect state.undo(tx, "boot", id) fails error.Error { status: 403, .. }
}

test "no two shapes have the same name" {
  expect broken_rule(State {}, director_role, state => state.shapes.push(starting_shapes[1]))
    == "no two shapes have the same name"
}

fn social(ratio: Ratio) -> Shape { Shape("social", Layout { ..square(), ratio }) }

test "no new shape's ratio is too fine" {
  rule = "no new shape's ratio is too fine"
  fine = social(Ratio { width: 27, height: 26 })
  var before = State {}
  expect broken_rule(before, director_role, state => state.shapes.push(fine)) == rule
  expect broken_rule(before, director_role, state => state.shapes[0] = fine) == rule

  before.shapes.push(fine)
  expect broken_rule(before, director_role, state => state.remove_tall()) is none
}

type BootHeight = Int where 777 <= it <= 851

// Colors can always match once the smallest crop has 100 steps, since a step is then 1% of it. The
// tallest of these would then have 110, which is 2,750 pixels at 25 to a step.
test "no ratio that's accepted blows up the crops of ordinary photos" (
  ratio: Ratio,
  heights: [BootHeight; 8],
) {
  var state = State {}
  _ = state.put_shape(tx_as(director_role), social(ratio)) catch _ {}
  boots = colorways_of(heights.map(height => photo_of(6000, 4000, rect(2700, 1600, 600, height))))
  for Shape { layout, .. } in state.shapes {
    for steps in matching_steps(layout, boots) {
      expect steps * min(layout.ratio.width, layout.ratio.height) <= 2750
    }
  }
}

fn red(image: Str) -> Colorway { Colorway { color: "red", photo: roomy_photo(image) } }

fn drafted(image: Str = "a.jpg") -> State {
  var state = State {}, tx = saved_state.fake_tx("rita", Moment.epoch())
  _ = state.put_photo("boot", red(image))
  _ = state.make_draft(edit tx, "boot")
  state
}

fn State.boot_draft(self) -> Draft { @drafts.get("boot") else panic("there's no draft") }

test "a change of photos voids the draft" {
  expect broken_rule(drafted(), retoucher_role, state => {
    _ = state.put_photo("boot", red("b.jpg"))
  }) is none

  replaced = Product { colorways: [red("b.jpg")] }
  expect broken_rule(drafted(), retoucher_role, state => state.products.put("boot", replaced))
    == "a change of photos voids the draft"
}

test "a draft is made from the current photos and shapes" {
  stale = drafted("old.jpg").boot_draft()
  expect broken_rule(drafted(), retoucher_role, state => state.drafts.put("boot", stale))
    == "a draft is made from the current photos and shapes"
}

fn release_of(draft: Draft) -> Release {
  Release { id: draft.id, set: draft.set, released_by: "someone", released_at: Moment.epoch() }
}

test "only an art director changes what's served" {
  before = drafted()
  release = release_of(before.boot_draft())
  expect broken_rule(before, director_role, state => state.releases.put("boot", release)) is none
  expect broken_rule(before, retoucher_role, state => state.releases.put("boot", release))
    == "only an art director changes what's served"
}

test "a release gives way only to a whole, current draft, or an undo" {
  rule = "a release gives way only to a whole, current draft, or an undo"
  var before = drafted()
  release = release_of(before.boot_draft())
  for forged in [
    Release { ..release, id: "other" },
    Release { ..release, set: drafted("b.jpg").boot_draft().set },
  ] {
    expect broken_rule(before, director_role, state => state.releases.put("boot", forged)) == rule
  }

  before.remove_tall()
  expect broken_rule(before, director_role, state => state.releases.put("boot", release)) == rule

  before.releases.put("boot", release)
  expect broken_rule(before, director_role, state => state.releases.remove("boot")) == rule
}

test "a set can only do without a shape while it's optional" {
  var before = State { optional: ["banner"] }, tx = tx_as(retoucher_role)
  _ = before.put_photo("boot", Colorway { color: "red", photo: short_for_banner() })
  _ = before.make_draft(edit tx, "boot")
  draft = copy before.boot_draft()
  release = release_of(draft)
  expect broken_rule(before, director_role, state => state.releases.put("boot", release)) is none

  before.optional.clear()
  expect broken_rule(before, director_role, state => state.releases.put("boot", release))
    == "a release has every required shape"
  expect broken_rule(before, director_role, state => {
    state.drafts.put("boot", Draft { ..draft, id: "other" })
  }) == "a draft is made from the current photos and shapes"
}

// The boot's red and blue share an image but disagree about its size, and yet it has a draft.
fn drafted_at_two_sizes() -> State {
  var state = drafted()
  draft = copy state.boot_draft()
  wider = Colorway { color: "blue", photo: Photo { ..roomy_photo(), width: 4100 } }
  _ = state.put_photo("boot", wider)
  set = crop_set.derive(state.shapes, [red("a.jpg"), wider]) else panic("there's room")
  state.drafts.put("boot", Draft { ..draft, set })
  state
}

test "a release gives each image one size" {
  before = drafted_at_two_sizes()
  release = release_of(before.boot_draft())
  expect broken_rule(before, director_role, state => state.releases.put("boot", release))
    == "a release gives each image one size"
}

test "a saved draft that gives an image two sizes is refused" {
  var state = drafted_at_two_sizes()
  id = state.boot_draft().id
  expect state.release(tx_as(director_role), "boot", id) fails error.Error { status: 409, .. }
}

// Each new fake Tx gives the same ids, so pass the same one for all of a product's releases.
fn State.release_image(edit self, edit tx: Tx, image: Str) {
  _ = @put_photo("boot", red(image))
  _ = @make_draft(edit tx, "boot")
  _ = @release(tx, "boot", copy @boot_draft().id)
}

// The boot has had a release of each image in turn.
fn released(images: [Str]) -> State {
  var state = State {}, tx = tx_as(director_role)
  for image in images { state.release_image(edit tx, image) }
  state
}

fn State.boot_release(self) -> Release { @releases.get("boot") else panic("there's no release") }

test "just the release before the last change is kept" {
  rule = "just the release before the last change is kept"
  var before = released(["a.jpg", "b.jpg"]), tx = tx_as(retoucher_role)
  _ = before.put_photo("boot", red("c.jpg"))
  _ = before.make_draft(edit tx, "boot")
  (served, next) = (before.boot_release(), release_of(before.boot_draft()))
  expect broken_rule(before, director_role, state => {
    state.releases.put("boot", next)
    state.kept.put("boot", Kept { release: served })
  }) is none

  expect broken_rule(before, director_role, state => state.releases.put("boot", next)) == rule
}

test "the kept release changes only with the served one" {
  rule = "the kept release changes only with the served one"
  before = released(["a.jpg", "b.jpg"])
  served = before.boot_release()
  expect broken_rule(before, director_role, state => state.kept.remove("boot")) == rule
  for product in ["boot", "hat"] {
    expect broken_rule(before, director_role, state => {
      state.kept.put(product, Kept { release: served })
    }) == rule
  }

  first = released(["b.jpg"])
  expect broken_rule(first, director_role, state => {
    state.kept.put("boot", Kept { release: first.boot_release() })
  }) == rule
}

test "a release that changes nothing on the storefront leaves what's kept alone" {
  var before = released(each(["a.jpg", "b.jpg"][..], ["b.jpg"][..])), tx = tx_as(retoucher_role)
  _ = before.make_draft(edit tx, "boot")
  served = before.boot_release()

  // Its id may repeat the served one's, so this makes sure that it's another release.
  next = Release { ..release_of(before.boot_draft()), released_by: "another" }
  expect broken_rule(before, director_role, state => state.releases.put("boot", next)) is none
  expect broken_rule(before, director_role, state => {
    state.releases.put("boot", next)
    state.kept.put("boot", Kept { release: served })
  }) == "just the release before the last change is kept"
}

fn State.boot_kept(self) -> Release { @kept.get("boot")?.release else panic("nothing is kept") }

fn State.go_back_to(edit self, release: Release) {
  @releases.put("boot", release)
  @kept.remove("boot")
}

test "an undo serves exactly the kept release, and uses it up" {
  rule = "a release gives way only to a whole, current draft, or an undo"
  before = released(["a.jpg", "b.jpg"])
  (earlier, served) = (before.boot_kept(), before.boot_release())
  expect broken_rule(before, director_role, state => state.go_back_to(earlier)) is none
  expect broken_rule(before, retoucher_role, state => state.go_back_to(earlier))
    == "only an art director changes what's served"

  expect broken_rule(before, director_role, state => state.releases.put("boot", earlier)) == rule
  expect broken_rule(before, director_role, state => state.releases.put("hat", earlier)) == rule
  for forged in [
    Release { ..earlier, set: served.set },
    Release { ..earlier, released_by: "eve" },
  ] {
    expect broken_rule(before, director_role, state => state.go_back_to(forged)) == rule
  }
}

test "an undo to a saved release that gives an image two sizes is refused" {
  var state = released(["b.jpg"])
  state.kept.put("boot", Kept { release: release_of(drafted_at_two_sizes().boot_draft()) })
  id = state.boot_release().id
  expect state.undo(tx_as(director_role), "boot", id) fails error.Error { status: 409, .. }
}

test "a live product never loses a required shape" {
  var before = State {}, tx = tx_as(director_role)
  before.release_image(edit tx, "a.jpg")
  _ = before.put_shape(tx, social(Ratio { width: 2, height: 1 }))
  before.release_image(edit tx, "b.jpg")
  earlier = copy before.boot_kept()
  expect broken_rule(before, director_role, state => state.go_back_to(earlier))
    == "a live product never loses a required shape"

  before.optional.push("social")
  expect broken_rule(before, director_role, state => state.go_back_to(earlier)) is none
}
