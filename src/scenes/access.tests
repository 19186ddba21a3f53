// Who may call each route, and what the public and other sites can see.
import json
import server/access_test { Customer }
import server/request_search
import server/scenarios { Reply, TestClient, anonymous }
import server/two_worlds
import ../main { with_server }
import ../samples { roomy_photo }
import ./requests {
  cause, director, draft_boot, make_draft, release, release_photo, retoucher, signed_in, submit,
  wide_layout,
}

with scenarios

// There's one retailer, whose staff share everything, so a "customer" is just another product.
fn set_up_product(name: Str) -> Customer {
  _ = submit("blue", roomy_photo("{name}-blue.jpg"), name)
  _ = director().put("/shapes/{name}", wide_layout)
  for version in 0..2 {
    _ = release_photo(roomy_photo("{name}-red-{version}.jpg"), name)
  }

  _ = make_draft(name)
  Customer {
    people: [director(), retoucher()],
    refused: [
      (retoucher(), "PUT DELETE /shapes/:name"),
      (retoucher(), "PUT /shapes/:name/optional"),
      (retoucher(), "POST /products/:product/release"),
      (retoucher(), "POST /products/:product/undo"),
    ],
  }
}

fn from_shop(client: TestClient) -> TestClient {
  client.with_header("origin", "https://shop.example")
}

fn allows_other_sites(reply: Reply) -> Bool { reply.contains("access-control-allow") }

test "only staff submit photos" {
  with_server(() => {
    (path, body) = ("/products/boot/photos/red", json.encode(roomy_photo()))
    expect anonymous().put(path, body).status() == 401
    expect signed_in("eve").put(path, body).status() == 401
    expect director().put(path, body).status() == 201
  })
}

test "each route admits only the roles that it should" {
  set_time_limit(5m)
  access_test.run(with_server, set_up_product, [
    :shared("/*"),
    :shared_reply("GET /storefront/:product"),
  ])
}

test "no sequence of requests breaks a rule" (seed: request_search.Seed) {
  request_search.run(with_server, seed, set_up_product)
}

test "only the storefront's route is public" {
  with_server(() => {
    _ = set_up_product("boot")
    for path in [
      "/products", "/products/boot", "/products/boot/draft", "/drafts", "/shapes", "/retouching",
    ] {
      expect anonymous().get(path).status() == 401 and retoucher().get(path).status() == 200
    }
  })
}

test "a script on any site can read the storefront's release, or its 404" {
  with_server(() => {
    _ = release(draft_boot(1))

    // A cache may hand a script the reply to a request that named no origin.
    for client in [from_shop(anonymous()), anonymous().with_header("origin", "null"), anonymous()] {
      for (product, status) in [("boot", 200), ("hat", 404), ("Boot", 404)] {
        reply = client.get("/storefront/{product}")
        expect reply.status() == status and reply.header("access-control-allow-origin") == "*"
      }
    }
  })
}

test "no other route is open to scripts on other sites" {
  with_server(() => {
    id = draft_boot(1)
    expect allows_other_sites(from_shop(anonymous()).get("/storefront/boot"))
    for client in [anonymous(), retoucher(), director()].map(from_shop) {
      for (method, path, body) in [
        ("GET", "/healthz", ""),
        ("GET", "/products", ""),
        ("GET", "/products/boot", ""),
        ("GET", "/products/boot/draft", ""),
        ("GET", "/drafts", ""),
        ("GET", "/shapes", ""),
        ("GET", "/retouching", ""),
        ("POST", "/products/boot/draft", ""),
        ("POST", "/products/boot/release", json.object().put("draft", id).finish()),
        ("POST", "/products/boot/undo", json.object().put("release", id).finish()),
        ("PUT", "/products/hat/photos/red", json.encode(roomy_photo())),
        ("DELETE", "/products/hat/photos/red", ""),
        ("PUT", "/shapes/wide", wide_layout),
        ("PUT", "/shapes/wide/optional", `{"optional":true}`),
        ("DELETE", "/shapes/wide", ""),
      ] {
        preflight = client.with_header("access-control-request-method", method)
        expect not allows_other_sites(preflight.call("OPTIONS", path, ""))
        expect not allows_other_sites(client.call(method, path, body))
      }
    }
  })
}

test "the public can't tell what staff are working on" {
  two_worlds.run(with_server, worlds => {
    _ = release(draft_boot(1))
    _ = worlds.secretly(owner: director(), outsiders: [anonymous(), signed_in("eve")], () => {
      cause(:replace_shape)
      _ = draft_boot(2)
      _ = submit("red", roomy_photo(), product: "hat")
      make_draft("hat")
    })

    worlds.also_get(["/storefront/boot", "/storefront/hat"])
  })
}
