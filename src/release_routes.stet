// The routes by which an art director releases a draft, and the storefront fetches it.
import error
import json { Json }
import server/http { Anyone, Request, Response }
import server/verbs { Verbs }
import ./access { Director }
import ./names { Name }
import ./set_view { ColorCrops, crops_by_color }
import ./shape { Shape }
import ./state { Release, database }

// There's no route for one color, since a page that made several requests could mix two releases.
pub fn add_routes(edit router: http.Router<Text>) {
  router.write("POST /products/:product/release", release_draft)
  router.read("GET /storefront/:product", show_release)
}

// Anyone can read this, so it names no staff.
data ReleaseReply is Json {
  product: Text,
  release: Text,
  released_at: Moment,
  shapes: List<Shape>,
  colors: List<ColorCrops>,
}

fn release_reply(product: Str, release: Release) -> ReleaseReply {
  Release { id, set, released_at, .. } = release
  ReleaseReply {
    product,
    release: id,
    released_at,
    shapes: set.shapes,
    colors: crops_by_color(set),
  }
}

// It names the draft, so that the art director can't release one that they haven't seen.
data Approval is Json { draft: Text }

fn release_draft(
  caller: Director,
  request: Request,
  product: Name,
  approval: Approval,
) -> Response {
  database.write(request, caller, (state, tx) => {
    http.json_of(200, release_reply(product, state.release(tx, product, approval.draft)))
  })
}

fn show_release(_: Anyone, request: Request, product: Name) -> ReleaseReply {
  database.read(request, state => release_reply(product, error.found(state.releases.get(product))))
}
