// The routes for products and their photos.
import server/http { Request, Response }
import server/verbs { Verbs }
import ./access { Retoucher }
import ./names { Name }
import ./photo { Colorway, Photo }
import ./state { database }

pub fn add_routes(edit router: http.Router<Text>) {
  router.write("PUT /products/:product/photos/:color", put_photo)
}

fn put_photo(
  caller: Retoucher,
  request: Request,
  product: Name,
  color: Name,
  photo: Photo,
) -> Response {
  colorway = Colorway { color, photo }
  database.write(request, caller, (state, _) => {
    is_new = state.put_photo(product, colorway)
    http.json_of(if is_new { 201 } else { 200 }, colorway)
  })
}
