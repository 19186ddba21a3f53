// The routes for products and their photos.
import error
import json { Json }
import server/http { Request, Response }
import server/verbs { Verbs }
import ./access { Retoucher }
import ./names { Name }
import ./paging { PageQuery }
import ./photo { Colorway, Photo }
import ./state { database }

pub fn add_routes(edit router: http.Router<Text>) {
  router.write("PUT /products/:product/photos/:color", put_photo)
  router.write("DELETE /products/:product/photos/:color", remove_photo)
  router.read("GET /products/:product", show_product)
  router.read("GET /products", list_products)
}

fn put_photo(
  caller: Retoucher,
  request: Request,
  product: Name,
  color: Name,
  photo: Photo,
) -> Response {
  colorway = Colorway { color, photo }
  database.write(request, caller, (state, _) => {
    is_new = state.put_photo(product, colorway)
    http.json_of(if is_new { 201 } else { 200 }, colorway)
  })
}

fn remove_photo(caller: Retoucher, request: Request, product: Name, color: Name) -> Response {
  database.write(request, caller, (state, _) => {
    state.remove_photo(product, color)
    http.empty(204)
  })
}

data ProductReply is Json { product: Text, colors: List<Colorway> }

fn show_product(_: Retoucher, request: Request, product: Name) -> ProductReply {
  database.read(request, state => {
    ProductReply { product, colors: error.found(state.products.get(product)).colorways }
  })
}

data ProductSummary { product: Text, colors: List<Name> }
data ProductPage { products: List<ProductSummary>, next: Text? }
ProductPage is Json { writes_null = true }

fn list_products(_: Retoucher, request: Request, query: PageQuery) -> ProductPage {
  database.read(request, state => {
    page = state.products.all().page(query.from, query.limit, (product, row) => {
      ProductSummary { product, colors: row.colorways.map(colorway => colorway.color) }
    })

    ProductPage { products: page.items, next: page.next }
  })
}
