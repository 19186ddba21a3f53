// The routes by which an art director releases a draft or undoes that, and the storefront fetches
// the release.
import error
import json { Json }
import server/http { Anyone, Request, Response }
import server/saved_state
import server/verbs { Verbs }
import ./access { Director }
import ./names { Name }
import ./set_view { ColorCrops, crops_by_color, look_alike, shows_set }
import ./shape { Shape }
import ./state { Droppable, ImageResized, ImageSize, Release, State, WouldDrop, database }

// There's no route for one color, since a page that made several requests could mix two releases.
pub fn add_routes(edit router: http.Router<Text>) {
  router.write("POST /products/:product/release", release_draft)
  router.write("POST /products/:product/undo", undo_release)
  add_cross_site_routes(edit router)
}

// A script on any site can read these routes' replies, including their errors.
pub fn add_cross_site_routes(edit router: http.Router<Text>) {
  claim before http.Router.adds(_, route, _) { route.text == "GET /storefront/:product" }

  router.any_origin(group => group.read("GET /storefront/:product", show_release))
}

// Anyone can read this, so it names no staff.
data ReleaseReply is Json {
  product: Text,
  release: Text,
  released_at: Moment,
  shapes: List<Shape>,
  colors: List<ColorCrops>,
}

spec fn ReleaseReply.shows(self, product: Str, release: Release) -> Bool {
  (@product, @release, @released_at) == (product, release.id, release.released_at)
    and @shapes == release.set.shapes
    and shows_set(@colors, release.set)
}

fn release_reply(product: Str, release: Release) -> ReleaseReply {
  claim result.shows(product, release)

  Release { id, set, released_at, .. } = release
  ReleaseReply {
    product,
    release: id,
    released_at,
    shapes: set.shapes,
    colors: crops_by_color(set),
  }
}

data WouldDropShapesReply is Json {
  error: Text = "would_drop_shapes",
  message: Text,
  shapes: List<Name>,
}

data WouldDropColorsReply is Json {
  error: Text = "would_drop_colors",
  message: Text = "colors that are being served would go, so name them all in drop_colors",
  colors: List<Name>,
}

// A release and an undo explain their lost shapes differently.
fn would_drop_reply(refusal: WouldDrop, shapes_message: Str) -> Response {
  match refusal {
    :shapes(shapes) =>
      http.json(409, json.encode(WouldDropShapesReply { message: shapes_message, shapes }))
    :colors(colors) => http.json(409, json.encode(WouldDropColorsReply { colors }))
  }
}

// It names the draft, so that the art director can't release one that they haven't seen.
data Approval is Json { draft: Text, drop: List<Text> = [], drop_colors: List<Text> = [] }

fn release_draft(
  caller: Director,
  request: Request,
  product: Name,
  approval: Approval,
) -> Response {
  droppable = Droppable { shapes: approval.drop, colors: approval.drop_colors }
  database.write(request, caller, (state, tx) => {
    release = state.release(tx, product, approval.draft, droppable) catch WouldDrop(refusal) {
      message = "the draft leaves out shapes that are being served, so name them all in drop"
      return would_drop_reply(refusal, message)
    }

    http.json_of(200, release_reply(product, release))
  })
}

// It names the release, so that a repeat or a race can't undo one that the art director didn't
// mean.
data Undo is Json { release: Text, drop: List<Text> = [], drop_colors: List<Text> = [] }

data ImageResizedReply is Json {
  error: Text = "image_resized",
  message: Text = "an image of the earlier release has since been submitted at another size",
  images: List<ImageSize>,
}

fn undo_release(caller: Director, request: Request, product: Name, undo: Undo) -> Response {
  droppable = Droppable { shapes: undo.drop, colors: undo.drop_colors }
  database.write(request, caller, (state, tx) => {
    release = state.undo(tx, product, undo.release, droppable) catch refusal {
      return match refusal {
        ImageResized { images } => http.json(409, json.encode(ImageResizedReply { images }))
        WouldDrop(lost) => {
          message =
            "the earlier release lacks served shapes, which have to be optional and named in drop"
          would_drop_reply(lost, message)
        }
        error.Error(other) => fail other
      }
    }

    http.json_of(200, release_reply(product, release))
  })
}

fn show_release(_: Anyone, request: Request, product: Name) -> ReleaseReply {
  claim if succeeds {
    any storefront_reply(_, asked) returned reply { asked == product and reply == result }
  }

  // Only a missing release, or the store itself, can stop a reply.
  claim if fails { saved_state.Database.read failed _ }
  claim saved_state.Database.read.calls.size <= 1

  database.read(request, state => {
    // The claims above can't name the stored state, so they'd let this closure pass on another, or
    // fail for a reason of its own. Repeating the claim of `storefront_reply` here rules that out.
    claim if state.releases.row(product) is some(release) {
      succeeds and result.shows(product, release)
    } else {
      fails error.Error { status: 404, .. }
    }

    storefront_reply(state, product)
  })
}

fn storefront_reply(state: State, product: Str) -> ReleaseReply {
  claim if state.releases.row(product) is some(release) {
    succeeds and result.shows(product, release)
  } else {
    fails error.Error { status: 404, .. }
  }

  release_reply(product, error.found(state.releases.get(product)))
}

// The route sends its handler's result as JSON, so this carries those claims to what the storefront
// reads.
pub proof fn json_loses_nothing(reply: ReleaseReply) {
  claim json.try_decode<ReleaseReply>(json.encode(reply)) == reply
}

// What an undo goes back to rests on `look_alike`, so it has to cover all that the reply shows.
pub proof fn look_alike_means_same_reply(product: Str, first: Release, second: Release) {
  spec restamped = Release { ..second, id: first.id, released_at: first.released_at }
  claim look_alike(first.set, second.set)
    == (release_reply(product, first) == release_reply(product, restamped))
}

type Outcome = replied(ReleaseReply) | refused(error.Error)

fn storefront_outcome(state: State, product: Str) -> Outcome {
  :replied(storefront_reply(state, product) catch refusal { return :refused(refusal) })
}

// Neither a reply nor a refusal tells the public anything of the photos, drafts or shapes that
// staff are working on.
pub proof fn hides_unreleased_work(first: State, second: State, product: Str) {
  require identical(first.releases, second.releases)
  claim identical(storefront_outcome(first, product), storefront_outcome(second, product))
}
