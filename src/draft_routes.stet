// The routes that work out a product's crops, and show them for review.
import error
import json { Json }
import server/http { Request, Response }
import server/verbs { Verbs }
import ./access { Retoucher }
import ./background { ColorNeed }
import ./names { Name }
import ./oversize { Oversize }
import ./paging { PageQuery }
import ./set_view { ColorCrops, crops_by_color, shows_set }
import ./shape { Shape }
import ./shortfall { LeftOut, Listed, Shortfall, explain_each, explains_each }
import ./state { Draft, database }

pub fn add_routes(edit router: http.Router<Text>) {
  router.write("POST /products/:product/draft", make_draft)
  router.read("GET /products/:product/draft", show_draft)
  router.read("GET /drafts", list_drafts)
}

data DraftReply is Json {
  product: Text,
  draft: Text,
  made_by: Text,
  made_at: Moment,
  shapes: List<Shape>,
  colors: List<ColorCrops>,
  left_out: List<LeftOut>,
}

fn draft_reply(product: Str, draft: Draft) -> DraftReply {
  claim result.product == product and result.draft == draft.id
  claim result.shapes == draft.set.shapes and shows_set(result.colors, draft.set)
  claim explains_each(result.left_out, draft.set.left_out(), draft.set.colorways)

  // This one doesn't rest on `CropSet.left_out`, which the code calls too.
  claim if draft.set.has_all_it_could() {
    explains_each(result.left_out, draft.set.tried_shapes(), draft.set.colorways)
  }

  Draft { id, set, made_by, made_at } = draft
  DraftReply {
    product,
    draft: id,
    made_by,
    made_at,
    shapes: set.shapes,
    colors: crops_by_color(set),
    left_out: explain_each(set.left_out(), set.colorways),
  }
}

data NeedsBackgroundReply is Json {
  error: Text = "needs_background",
  message: Text = "some photos need more background",
  colors: List<ColorNeed>,
  left_out: List<LeftOut>,
}

data TooLargeReply is Json {
  error: Text = "too_large",
  message: Text = "some images would be too large with the background that they need",
  colors: List<Oversize>,
  left_out: List<LeftOut>,
}

fn refusal_json(shortfall: Shortfall, left_out: [LeftOut]) -> Text {
  match shortfall {
    :needs_background(Listed { colors }) => json.encode(NeedsBackgroundReply { colors, left_out })
    :too_large(Listed { colors }) => json.encode(TooLargeReply { colors, left_out })
  }
}

fn make_draft(caller: Retoucher, request: Request, product: Name) -> Response {
  database.write(request, caller, (state, tx) => {
    // A draft that still stands keeps its id, since an art director may be reviewing it.
    if state.current_draft(product) is some(draft) {
      return http.json_of(200, draft_reply(product, draft))
    }

    match state.make_draft(edit tx, product) {
      :made(draft) => http.json_of(201, draft_reply(product, draft))
      :refused(shortfall, left_out) => http.json(422, refusal_json(shortfall, left_out))
    }
  })
}

fn show_draft(_: Retoucher, request: Request, product: Name) -> DraftReply {
  database.read(request, state => draft_reply(product, error.found(state.current_draft(product))))
}

data DraftSummary { product: Text, draft: Text, made_by: Text, made_at: Moment }
data DraftPage { drafts: List<DraftSummary>, next: Text? }
DraftPage is Json { writes_null = true }

fn list_drafts(_: Retoucher, request: Request, query: PageQuery) -> DraftPage {
  database.read(request, state => {
    page = state.drafts.all().page(query.from, query.limit, (product, _) => {
      draft = try state.current_draft(product)
      DraftSummary { product, draft: draft.id, made_by: draft.made_by, made_at: draft.made_at }
    })

    DraftPage { drafts: page.items, next: page.next }
  })
}
