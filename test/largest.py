#!/usr/bin/env python3
# Runs the largest product that the limits allow through the built server, and checks each crop with
# exact fractions. It starts in an empty folder, with PROGRAM, PORT and URL set. Each scene gets a
# server with the most shapes and no products, and sets up all else that it needs.
import json
import os
import random
import subprocess
import time
import urllib.error
import urllib.request
from fractions import Fraction

COLORS, SHAPES, EXCLUSIONS, LABELS, SIDE = 100, 20, 50, 10, 100_000
RETOUCHER, DIRECTOR = "token-of-rita-0123456789", "token-of-dana-0123456789"
opener = urllib.request.build_opener(urllib.request.ProxyHandler({}))
COLOR_NAMES = [f"c{i}" for i in range(COLORS)]
ALL_BUT_FIRST = [f"s{i}" for i in range(1, SHAPES)]


class Server:
    def __init__(self, folder):
        self.settings = {
            "RETOUCHER_TOKENS": f"rita:{RETOUCHER}",
            "DIRECTOR_TOKENS": f"dana:{DIRECTOR}",
            "DATA": folder,
        }
        self.start()

    def start(self):
        with open("server.log", "a") as log:
            self.process = subprocess.Popen(
                [os.environ["PROGRAM"]],
                env=os.environ | self.settings,
                stdout=subprocess.PIPE,
                stderr=log,
            )
        assert self.process.stdout.readline(), open("server.log").read()

    def kill(self):
        self.process.kill()
        self.process.wait()

    def crash_and_restart(self):
        self.kill()
        self.start()

    def stop(self):
        self.process.terminate()
        assert self.process.wait(10) == 0


def call(status, method, path, token=None, body=None):
    headers = {"content-type": "application/json"}
    if token:
        headers["authorization"] = f"Bearer {token}"
    data = None if body is None else json.dumps(body).encode()
    request = urllib.request.Request(os.environ["URL"] + path, data, headers, method=method)
    began = time.monotonic()
    try:
        reply = opener.open(request, timeout=30)
    except urllib.error.HTTPError as refusal:
        reply = refusal
    text = reply.read()
    assert reply.status == status, (method, path, reply.status, text[:300])
    if len(text) > 100_000:
        print(f"{method} {path}: {len(text)} bytes in {time.monotonic() - began:.3f} s")
    return json.loads(text) if text else None


def rect(x, y, width, height):
    return {"x": x, "y": y, "width": width, "height": height}


def area(left, top, right, bottom):
    return {"left": left, "top": top, "right": right, "bottom": bottom}


def put_shapes(status, ratio_of, product_area, baseline):
    labels = [area(100 * i, 0, 100 * i + 90, 100) for i in range(LABELS)]
    for i in range(SHAPES):
        width, height = ratio_of(i)
        layout = {
            "ratio": {"width": width, "height": height},
            "product_area": product_area,
            "baseline": baseline,
            "labels": labels,
        }
        call(status if i else 200, "PUT", f"/shapes/s{i}", DIRECTOR, layout)


def put_first_shape(status, product_area, baseline):
    ratio = {"width": 1, "height": 1}
    layout = {"ratio": ratio, "product_area": product_area, "baseline": baseline}
    call(status, "PUT", "/shapes/s0", DIRECTOR, layout)


# Replaces the starting shapes with the most that there can be, named s0 and up.
def use_most_shapes():
    put_first_shape(201, area(0, 0, 9, 9), 5)
    for name in ["square", "tall", "banner"]:
        call(204, "DELETE", f"/shapes/{name}", DIRECTOR)
    put_shapes(201, lambda i: (6 + i, 3 + 2 * i), area(100, 100, 900, 950), 880)


def thin_every_product_area():
    put_shapes(200, lambda i: (1, 1), area(101, 997, 102, 999), 998)


def put_photo(status, product, color, photo):
    call(status, "PUT", f"/products/{product}/photos/{color}", RETOUCHER, photo)


def replace_photos(product, photos):
    for color, photo in zip(COLOR_NAMES, photos):
        put_photo(200, product, color, photo)


# A crowded photo has its excluded areas just above the product, where the crops reach them.
def add_photos(product, largest_size, is_crowded=False):
    rng = random.Random(1)
    photos = []
    for i in range(COLORS):
        width, height = (rng.randint(largest_size // 2, largest_size) for _ in range(2))
        x, y = rng.randint(45_000, 50_000), rng.randint(55_000, 60_000)
        far = [rect(2000 * k, 0, 1000, 1000) for k in range(EXCLUSIONS)]
        near = [rect(x + 10 * k, y - 20, 5, 10) for k in range(EXCLUSIONS)]
        photo = {
            "image": f"{i}".ljust(1000, "x"),
            "width": SIDE,
            "height": SIDE,
            "product": rect(x, y, width, height),
            "baseline": rect(x, y, width, height - rng.randint(0, height // 20)),
            "exclude": near if is_crowded else far,
        }
        put_photo(201, product, COLOR_NAMES[i], photo)
        photos.append(photo)
    return photos


def make_draft(status, product):
    return call(status, "POST", f"/products/{product}/draft", RETOUCHER)


def release(product, draft):
    call(200, "POST", f"/products/{product}/release", DIRECTOR, {"draft": draft["draft"]})


# Returns the draft.
def draft_and_release(product):
    draft = make_draft(201, product)
    release(product, draft)
    return draft


def undo(status, product, served):
    return call(status, "POST", f"/products/{product}/undo", DIRECTOR, {"release": served["draft"]})


def refused_colors(product, error):
    refusal = make_draft(422, product)
    assert refusal["error"] == error
    assert [color["color"] for color in refusal["colors"]] == COLOR_NAMES
    return refusal["colors"]


def set_all_but_first_optional(optional):
    for name in ALL_BUT_FIRST:
        call(200, "PUT", f"/shapes/{name}/optional", DIRECTOR, {"optional": optional})


def check_left_out(reply, reason):
    entries = [(one["shape"], one["reason"], len(one["colors"])) for one in reply["left_out"]]
    assert entries == [(name, reason, COLORS) for name in ALL_BUT_FIRST]


def edges(box):
    return box["x"], box["y"], box["x"] + box["width"], box["y"] + box["height"]


def overlap(a, b):
    return max(a[0], b[0]) < min(a[2], b[2]) and max(a[1], b[1]) < min(a[3], b[3])


def check_crop(layout, photo, crop):
    left, top, right, bottom = edges(crop)
    product = edges(photo["product"])
    assert 0 <= left <= product[0] and product[2] <= right <= photo["width"]
    assert 0 <= top <= product[1] and product[3] <= bottom <= photo["height"]
    assert Fraction(crop["width"], crop["height"]) == Fraction(*layout["ratio"].values())
    assert not any(overlap(edges(crop), edges(excluded)) for excluded in photo["exclude"])

    def in_pixels(box):
        across, down = Fraction(crop["width"], 1000), Fraction(crop["height"], 1000)
        return (
            left + across * box["left"],
            top + down * box["top"],
            left + across * box["right"],
            top + down * box["bottom"],
        )

    assert not any(overlap(product, in_pixels(label)) for label in layout["labels"])
    stage = in_pixels(layout["product_area"])
    assert stage[0] <= product[0] and product[2] <= stage[2]
    assert stage[1] <= product[1] and product[3] <= stage[3]
    assert abs((stage[0] + stage[2]) - (product[0] + product[2])) <= 1
    line = top + Fraction(crop["height"] * layout["baseline"], 1000)
    assert abs(line - edges(photo["baseline"])[3]) < 1


def check_set(served, photos):
    assert len(served["shapes"]) == SHAPES and len(served["colors"]) == COLORS
    for shape in served["shapes"]:
        scales = []
        for photo, color in zip(photos, served["colors"]):
            assert color["image"] == photo["image"]
            crop = color["crops"][shape["name"]]
            check_crop(shape["layout"], photo, crop)
            size = max(photo["product"]["width"], photo["product"]["height"])
            scales.append(Fraction(size, crop["height"]))
        assert max(scales) <= min(scales) * Fraction(101, 100)


# Releases a boot, and then other images of it. Returns the first photos, and both drafts.
def release_boot_twice():
    photos = add_photos("boot", 4000)
    first = draft_and_release("boot")
    replace_photos("boot", [photo | {"image": f"{i}.jpg"} for i, photo in enumerate(photos)])
    return photos, first, draft_and_release("boot")


# Adds a rug that can only be made in the first shape, and makes the others optional. That shape's
# crops end at the top of these products, clear of the excluded areas. Returns the photos.
def add_rug_for_first_shape():
    set_all_but_first_optional(True)
    put_first_shape(200, area(0, 0, 1000, 1000), 800)
    photos = add_photos("rug", 4000, is_crowded=True)
    for photo in photos:
        photo["product"] |= {"width": 3000, "height": 4000}
        photo["baseline"] = photo["product"]
    replace_photos("rug", photos)
    return photos


def undo_outlasts_repeat_new_shapes_and_crash(server):
    photos, first, _ = release_boot_twice()
    assert len(call(200, "GET", "/products/boot", RETOUCHER)["colors"]) == COLORS
    repeat = draft_and_release("boot")
    thin_every_product_area()
    set_all_but_first_optional(True)

    server.crash_and_restart()
    assert call(200, "GET", "/storefront/boot")["release"] == repeat["draft"]
    undone = undo(200, "boot", repeat)
    served = call(200, "GET", "/storefront/boot")
    assert served == undone
    assert served["colors"] == first["colors"]
    check_set(served, photos)


def every_image_is_resized_and_put_back(server):
    photos, first, second = release_boot_twice()
    replace_photos("boot", [photo | {"height": SIDE - 1} for photo in photos])
    for i, photo in enumerate(photos):
        refusal = undo(409, "boot", second)
        assert refusal["error"] == "image_resized"
        assert refusal["images"] == [
            {"image": left["image"], "width": SIDE, "height": SIDE} for left in photos[i:]
        ]
        put_photo(200, "boot", COLOR_NAMES[i], photo)

    server.crash_and_restart()
    assert undo(200, "boot", second)["colors"] == first["colors"]


def longest_refusal_has_every_excluded_area(_):
    add_photos("rug", 4000, is_crowded=True)
    for color in refused_colors("rug", "needs_background"):
        assert [len(shape["retouch"]) for shape in color["shapes"]] == [EXCLUSIONS] * SHAPES

    # It's longer still with all but one of the shapes in left_out, since each repeats the images.
    set_all_but_first_optional(True)
    check_left_out(make_draft(422, "rug"), "needs_background")

    set_all_but_first_optional(False)
    for color in refused_colors("rug", "needs_background"):
        assert len(color["shapes"]) == SHAPES


def release_leaves_out_all_but_one_shape(_):
    add_photos("boot", 4000)  # It lacks nothing, so the retouching list passes over it.
    add_rug_for_first_shape()
    draft = make_draft(201, "rug")
    check_left_out(draft, "needs_background")
    assert call(200, "GET", "/products/rug/draft", RETOUCHER) == draft

    release("rug", draft)
    status = call(200, "GET", "/products/rug", RETOUCHER)["status"]
    assert status["release"]["left_out"] == ALL_BUT_FIRST
    listed = call(200, "GET", "/retouching", RETOUCHER)["products"]
    assert listed == [{"product": "rug", "shapes": ALL_BUT_FIRST, "is_blocked": False}]


def every_color_is_dropped_and_comes_back(server):
    photos = add_rug_for_first_shape()
    first = draft_and_release("rug")
    longest_names = [color.ljust(64, "x") for color in COLOR_NAMES]
    for color, name, photo in zip(COLOR_NAMES, longest_names, photos):
        call(204, "DELETE", f"/products/rug/photos/{color}", RETOUCHER)
        put_photo(201, "rug", name, photo)

    swap = make_draft(201, "rug")["draft"]
    for action, body, lost in [
        ("release", {"draft": swap}, COLOR_NAMES),
        ("undo", {"release": swap}, longest_names),
    ]:
        path = f"/products/rug/{action}"
        assert call(409, "POST", path, DIRECTOR, body | {"drop_colors": lost[1:]})["colors"] == lost
        call(200, "POST", path, DIRECTOR, body | {"drop_colors": lost})

    server.crash_and_restart()
    assert call(200, "GET", "/storefront/rug")["colors"] == first["colors"]


def largest_terms_take_most_rounds_to_match(_):
    add_photos("boot", 4000)
    put_shapes(200, lambda i: (9_999 - 5 * i, 25), area(100, 100, 900, 950), 880)
    refused_colors("boot", "too_large")


def thinnest_area_takes_most_tries_to_fit(_):
    thin_every_product_area()
    add_photos("pin", 40_000)
    for color in refused_colors("pin", "too_large"):
        assert len(color["shapes"]) == SHAPES
    set_all_but_first_optional(True)
    check_left_out(make_draft(422, "pin"), "too_large")

    add_photos("boot", 4000)
    add_photos("rug", 4000, is_crowded=True)
    listed = call(200, "GET", "/retouching", RETOUCHER)["products"]
    assert [(len(one["shapes"]), one["is_blocked"]) for one in listed] == [(SHAPES, True)] * 3


def play(scene):
    print(scene.__name__)
    server = Server(scene.__name__)
    try:
        use_most_shapes()
        scene(server)
        server.stop()
    finally:
        server.kill()


play(undo_outlasts_repeat_new_shapes_and_crash)
play(every_image_is_resized_and_put_back)
play(longest_refusal_has_every_excluded_area)
play(release_leaves_out_all_but_one_shape)
play(every_color_is_dropped_and_comes_back)
play(largest_terms_take_most_rounds_to_match)
play(thinnest_area_takes_most_tries_to_fit)
