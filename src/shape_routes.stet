// The routes for the storefront's shapes.
import json { Json }
import server/http { Request, Response }
import server/verbs { Verbs }
import ./access { Director, Retoucher }
import ./names { Name }
import ./shape { Layout, Ratio, Shape, max_shorter_term }
import ./state { RatioTooFine, State, database }

pub fn add_routes(edit router: http.Router<Text>) {
  router.read("GET /shapes", list_shapes)
  router.write("PUT /shapes/:name", put_shape)
  router.write("PUT /shapes/:name/optional", set_optional)
  router.write("DELETE /shapes/:name", remove_shape)
}

data ShapeReply is Json { name: Name, optional: Bool, layout: Layout }

fn shape_reply(state: State, shape: Shape) -> ShapeReply {
  ShapeReply { name: shape.name, optional: state.is_optional(shape), layout: shape.layout }
}

data ShapeList is Json { shapes: List<ShapeReply> }

fn list_shapes(_: Retoucher, request: Request) -> ShapeList {
  database.read(request, state => {
    ShapeList { shapes: state.shapes.map(shape => shape_reply(state, shape)) }
  })
}

data TooFineReply is Json {
  error: Text = "ratio_too_fine",
  message: Text = "in its lowest terms, a ratio must have a term of {max_shorter_term} or less",
  nearest: Ratio,
}

fn put_shape(caller: Director, request: Request, name: Name, layout: Layout) -> Response {
  shape = Shape(name, layout)
  database.write(request, caller, (state, tx) => {
    is_new = state.put_shape(tx, shape) catch RatioTooFine(refusal) {
      return http.json(422, json.encode(TooFineReply { nearest: refusal.nearest }))
    }

    http.json_of(if is_new { 201 } else { 200 }, shape)
  })
}

data Setting is Json { optional: Bool }

fn set_optional(caller: Director, request: Request, name: Name, setting: Setting) -> Response {
  database.write(request, caller, (state, tx) => {
    shape = state.set_optional(tx, name, setting.optional)
    http.json_of(200, shape_reply(state, shape))
  })
}

fn remove_shape(caller: Director, request: Request, name: Name) -> Response {
  database.write(request, caller, (state, tx) => {
    state.remove_shape(tx, name)
    http.empty(204)
  })
}
