// The routes for products and their photos.
import error
import json { Json }
import server/http { Request, Response }
import server/verbs { Verbs }
import ./access { Retoucher }
import ./crop_set { can_be_made, is_impossible }
import ./names { Name }
import ./paging { PageQuery }
import ./photo { Colorway, Photo }
import ./state { Release, State, database }

pub fn add_routes(edit router: http.Router<Text>) {
  router.write("PUT /products/:product/photos/:color", put_photo)
  router.write("DELETE /products/:product/photos/:color", remove_photo)
  router.read("GET /products/:product", show_product)
  router.read("GET /products", list_products)
  router.read("GET /retouching", list_retouching)
}

fn put_photo(
  caller: Retoucher,
  request: Request,
  product: Name,
  color: Name,
  photo: Photo,
) -> Response {
  colorway = Colorway { color, photo }
  database.write(request, caller, (state, _) => {
    is_new = state.put_photo(product, colorway)
    http.json_of(if is_new { 201 } else { 200 }, colorway)
  })
}

fn remove_photo(caller: Retoucher, request: Request, product: Name, color: Name) -> Response {
  database.write(request, caller, (state, _) => {
    state.remove_photo(product, color)
    http.empty(204)
  })
}

// `is_up_to_date` is false once the photos or the shapes differ from those that it was made from,
// or while a shape that it left out is required. `previous` is the id that an undo goes back to.
data ReleaseStatus {
  id: Text,
  released_by: Text,
  released_at: Moment,
  is_up_to_date: Bool,
  left_out: List<Name>,
  previous: Text?,
}

ReleaseStatus is Json { writes_null = true }

data Status { draft: Text?, release: ReleaseStatus? }
Status is Json { writes_null = true }

fn status_of(state: State, product: Str) -> Status {
  release = state.releases.get(product).map((Release { id, set, released_by, released_at }) => {
    is_up_to_date = state.is_up_to_date(product, set)
    left_out = set.left_out().map(shape => shape.name)
    previous = state.kept.read(product, kept => kept.release.id)
    ReleaseStatus { id, released_by, released_at, is_up_to_date, left_out, previous }
  })

  Status { draft: state.current_draft(product)?.id, release }
}

data ProductReply is Json { product: Text, status: Status, colors: List<Colorway> }

fn show_product(_: Retoucher, request: Request, product: Name) -> ProductReply {
  database.read(request, state => {
    colors = error.found(state.products.get(product)).colorways
    ProductReply { product, status: status_of(state, product), colors }
  })
}

data ProductSummary { product: Text, status: Status, colors: List<Name> }
data ProductPage { products: List<ProductSummary>, next: Text? }
ProductPage is Json { writes_null = true }

fn list_products(_: Retoucher, request: Request, query: PageQuery) -> ProductPage {
  database.read(request, state => {
    page = state.products.all().page(query.from, query.limit, (product, row) => {
      colors = row.colorways.map(colorway => colorway.color)
      ProductSummary { product, status: status_of(state, product), colors }
    })

    ProductPage { products: page.items, next: page.next }
  })
}

// `shapes` are those that can't be made, and `is_blocked` says whether one of them is required.
data RetouchingEntry { product: Text, shapes: List<Name>, is_blocked: Bool }
data RetouchingPage { products: List<RetouchingEntry>, next: Text? }
RetouchingPage is Json { writes_null = true }

// Returns none if every shape can be made.
fn retouching_entry(state: State, product: Str, colorways: [Colorway]) -> RetouchingEntry? {
  spec short = state.shapes.filter(shape => is_impossible(shape.layout, colorways))
  claim (result is none) == short.is_empty()
  claim if result is some(entry) {
    entry.product == product
      and entry.shapes == short.map(shape => shape.name)
      and entry.is_blocked == any shape in short { not state.optional.has(shape.name) }
  }

  unmade = state.shapes.filter(shape => not can_be_made(shape, colorways))
  if unmade.is_empty() { return none }
  is_blocked = unmade.any(shape => not state.is_optional(shape))
  RetouchingEntry { product, shapes: unmade.map(shape => shape.name), is_blocked }
}

fn list_retouching(_: Retoucher, request: Request, query: PageQuery) -> RetouchingPage {
  database.read(request, state => {
    page = state.products.all().page(query.from, query.limit, (product, row) => {
      retouching_entry(state, product, row.colorways)
    })

    RetouchingPage { products: page.items, next: page.next }
  })
}
