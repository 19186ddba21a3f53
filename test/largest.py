#!/usr/bin/env python3
# Runs the largest product that the limits allow through the built server, and checks each crop with
# exact fractions. It starts in an empty folder, with PROGRAM, PORT and URL set.
import json
import os
import random
import subprocess
import time
import urllib.error
import urllib.request
from fractions import Fraction

COLORS, SHAPES, EXCLUSIONS, LABELS, SIDE = 100, 20, 50, 10, 100_000
RETOUCHER, DIRECTOR = "token-of-rita-0123456789", "token-of-dana-0123456789"
opener = urllib.request.build_opener(urllib.request.ProxyHandler({}))
rng = random.Random(1)


def start():
    tokens = {"RETOUCHER_TOKENS": f"rita:{RETOUCHER}", "DIRECTOR_TOKENS": f"dana:{DIRECTOR}"}
    with open("server.log", "a") as log:
        server = subprocess.Popen(
            [os.environ["PROGRAM"]], env=os.environ | tokens, stdout=subprocess.PIPE, stderr=log
        )
    assert server.stdout.readline(), open("server.log").read()
    return server


def call(status, method, path, token=None, body=None):
    headers = {"content-type": "application/json"}
    if token:
        headers["authorization"] = f"Bearer {token}"
    data = None if body is None else json.dumps(body).encode()
    request = urllib.request.Request(os.environ["URL"] + path, data, headers, method=method)
    began = time.monotonic()
    try:
        reply = opener.open(request, timeout=30)
    except urllib.error.HTTPError as refusal:
        reply = refusal
    text = reply.read()
    assert reply.status == status, (method, path, reply.status, text[:300])
    if len(text) > 100_000:
        print(f"{method} {path}: {len(text)} bytes in {time.monotonic() - began:.3f} s")
    return json.loads(text) if text else None


def rect(x, y, width, height):
    return {"x": x, "y": y, "width": width, "height": height}


def area(left, top, right, bottom):
    return {"left": left, "top": top, "right": right, "bottom": bottom}


def put_shapes(status, ratio_of, product_area, baseline):
    labels = [area(100 * i, 0, 100 * i + 90, 100) for i in range(LABELS)]
    for i in range(SHAPES):
        width, height = ratio_of(i)
        layout = {
            "ratio": {"width": width, "height": height},
            "product_area": product_area,
            "baseline": baseline,
            "labels": labels,
        }
        call(status if i else 200, "PUT", f"/shapes/s{i}", DIRECTOR, layout)


def put_photos(product, largest_size, is_crowded=False):
    photos = []
    for i in range(COLORS):
        width, height = (rng.randint(largest_size // 2, largest_size) for _ in range(2))
        x, y = rng.randint(45_000, 50_000), rng.randint(55_000, 60_000)
        far = [rect(2000 * k, 0, 1000, 1000) for k in range(EXCLUSIONS)]
        near = [rect(x + 10 * k, y - 20, 5, 10) for k in range(EXCLUSIONS)]
        photo = {
            "image": f"{i}".ljust(1000, "x"),
            "width": SIDE,
            "height": SIDE,
            "product": rect(x, y, width, height),
            "baseline": rect(x, y, width, height - rng.randint(0, height // 20)),
            "exclude": near if is_crowded else far,
        }
        call(201, "PUT", f"/products/{product}/photos/c{i}", RETOUCHER, photo)
        photos.append(photo)
    return photos


def refused_colors(product, error):
    refusal = call(422, "POST", f"/products/{product}/draft", RETOUCHER)
    assert refusal["error"] == error
    assert [color["color"] for color in refusal["colors"]] == [f"c{i}" for i in range(COLORS)]
    return refusal["colors"]


def set_optional(names, optional):
    for name in names:
        call(200, "PUT", f"/shapes/{name}/optional", DIRECTOR, {"optional": optional})


def check_left_out(reply, reason):
    entries = [(one["shape"], one["reason"], len(one["colors"])) for one in reply["left_out"]]
    assert entries == [(f"s{i}", reason, COLORS) for i in range(1, SHAPES)]


def edges(box):
    return box["x"], box["y"], box["x"] + box["width"], box["y"] + box["height"]


def overlap(a, b):
    return max(a[0], b[0]) < min(a[2], b[2]) and max(a[1], b[1]) < min(a[3], b[3])


def check_crop(layout, photo, crop):
    left, top, right, bottom = edges(crop)
    product = edges(photo["product"])
    assert 0 <= left <= product[0] and product[2] <= right <= photo["width"]
    assert 0 <= top <= product[1] and product[3] <= bottom <= photo["height"]
    assert Fraction(crop["width"], crop["height"]) == Fraction(*layout["ratio"].values())
    assert not any(overlap(edges(crop), edges(excluded)) for excluded in photo["exclude"])

    def in_pixels(box):
        across, down = Fraction(crop["width"], 1000), Fraction(crop["height"], 1000)
        return (
            left + across * box["left"],
            top + down * box["top"],
            left + across * box["right"],
            top + down * box["bottom"],
        )

    assert not any(overlap(product, in_pixels(label)) for label in layout["labels"])
    stage = in_pixels(layout["product_area"])
    assert stage[0] <= product[0] and product[2] <= stage[2]
    assert stage[1] <= product[1] and product[3] <= stage[3]
    assert abs((stage[0] + stage[2]) - (product[0] + product[2])) <= 1
    line = top + Fraction(crop["height"] * layout["baseline"], 1000)
    assert abs(line - edges(photo["baseline"])[3]) < 1


def check_set(served, photos):
    assert len(served["shapes"]) == SHAPES and len(served["colors"]) == COLORS
    for shape in served["shapes"]:
        scales = []
        for photo, color in zip(photos, served["colors"]):
            assert color["image"] == photo["image"]
            crop = color["crops"][shape["name"]]
            check_crop(shape["layout"], photo, crop)
            size = max(photo["product"]["width"], photo["product"]["height"])
            scales.append(Fraction(size, crop["height"]))
        assert max(scales) <= min(scales) * Fraction(101, 100)


server = start()
try:
    plain = {"ratio": {"width": 1, "height": 1}, "product_area": area(0, 0, 9, 9), "baseline": 5}
    call(201, "PUT", "/shapes/s0", DIRECTOR, plain)
    for name in ["square", "tall", "banner"]:
        call(204, "DELETE", f"/shapes/{name}", DIRECTOR)
    put_shapes(201, lambda i: (6 + i, 3 + 2 * i), area(100, 100, 900, 950), 880)

    photos = put_photos("boot", 4000)
    draft = call(201, "POST", "/products/boot/draft", RETOUCHER)
    call(200, "POST", "/products/boot/release", DIRECTOR, {"draft": draft["draft"]})
    assert len(call(200, "GET", "/products/boot", RETOUCHER)["colors"]) == COLORS

    # A second release keeps the whole of the first, for an undo after the restart below.
    for i, photo in enumerate(photos):
        call(200, "PUT", f"/products/boot/photos/c{i}", RETOUCHER, photo | {"image": f"{i}.jpg"})
    second = call(201, "POST", "/products/boot/draft", RETOUCHER)["draft"]
    call(200, "POST", "/products/boot/release", DIRECTOR, {"draft": second})

    # Releasing it again leaves the first one kept.
    second = call(201, "POST", "/products/boot/draft", RETOUCHER)["draft"]
    call(200, "POST", "/products/boot/release", DIRECTOR, {"draft": second})

    # Every image of the first is resized, and then put back.
    for i, photo in enumerate(photos):
        call(200, "PUT", f"/products/boot/photos/c{i}", RETOUCHER, photo | {"height": SIDE - 1})
    for i, photo in enumerate(photos):
        refusal = call(409, "POST", "/products/boot/undo", DIRECTOR, {"release": second})
        assert refusal["error"] == "image_resized"
        assert refusal["images"] == [
            {"image": left["image"], "width": SIDE, "height": SIDE} for left in photos[i:]
        ]
        call(200, "PUT", f"/products/boot/photos/c{i}", RETOUCHER, photo)

    # The longest reply has every excluded area, for every shape and color.
    crowded = put_photos("rug", 4000, is_crowded=True)
    for color in refused_colors("rug", "needs_background"):
        assert [len(shape["retouch"]) for shape in color["shapes"]] == [EXCLUSIONS] * SHAPES

    # It's longer still with all but one of the shapes in left_out, since each repeats the images.
    optional = [f"s{i}" for i in range(1, SHAPES)]
    set_optional(optional, True)
    check_left_out(call(422, "POST", "/products/rug/draft", RETOUCHER), "needs_background")

    # This shape's crops end at the top of these products, clear of the excluded areas.
    snug = {"ratio": plain["ratio"], "product_area": area(0, 0, 1000, 1000), "baseline": 800}
    call(200, "PUT", "/shapes/s0", DIRECTOR, snug)
    for i, photo in enumerate(crowded):
        photo["product"] |= {"width": 3000, "height": 4000}
        photo["baseline"] = photo["product"]
        call(200, "PUT", f"/products/rug/photos/c{i}", RETOUCHER, photo)
    partial = call(201, "POST", "/products/rug/draft", RETOUCHER)
    check_left_out(partial, "needs_background")
    assert call(200, "GET", "/products/rug/draft", RETOUCHER) == partial
    call(200, "POST", "/products/rug/release", DIRECTOR, {"draft": partial["draft"]})
    assert call(200, "GET", "/products/rug", RETOUCHER)["status"]["release"]["left_out"] == optional
    listed = call(200, "GET", "/retouching", RETOUCHER)["products"]
    assert listed == [{"product": "rug", "shapes": optional, "is_blocked": False}]

    # Every color gives way to one with the longest name, and then comes back.
    colors = [f"c{i}" for i in range(COLORS)]
    renamed = [color.ljust(64, "x") for color in colors]
    for color, name, photo in zip(colors, renamed, crowded):
        call(204, "DELETE", f"/products/rug/photos/{color}", RETOUCHER)
        call(201, "PUT", f"/products/rug/photos/{name}", RETOUCHER, photo)
    swap = call(201, "POST", "/products/rug/draft", RETOUCHER)["draft"]
    for action, body, lost in [
        ("release", {"draft": swap}, colors),
        ("undo", {"release": swap}, renamed),
    ]:
        path = f"/products/rug/{action}"
        assert call(409, "POST", path, DIRECTOR, body | {"drop_colors": lost[1:]})["colors"] == lost
        call(200, "POST", path, DIRECTOR, body | {"drop_colors": lost})
    set_optional(optional, False)

    # The largest terms take the most rounds to match.
    put_shapes(200, lambda i: (9_999 - 5 * i, 25), area(100, 100, 900, 950), 880)
    refused_colors("boot", "too_large")

    # The thinnest product area takes the most tries to fit.
    put_shapes(200, lambda i: (1, 1), area(101, 997, 102, 999), 998)
    put_photos("pin", 40_000)
    for color in refused_colors("pin", "too_large"):
        assert len(color["shapes"]) == SHAPES
    set_optional(optional, True)
    check_left_out(call(422, "POST", "/products/pin/draft", RETOUCHER), "too_large")
    listed = call(200, "GET", "/retouching", RETOUCHER)["products"]
    assert [(len(one["shapes"]), one["is_blocked"]) for one in listed] == [(SHAPES, True)] * 3

    server.kill()
    server.wait()
    server = start()
    assert call(200, "GET", "/storefront/boot")["release"] == second
    undone = call(200, "POST", "/products/boot/undo", DIRECTOR, {"release": second})
    served = call(200, "GET", "/storefront/boot")
    assert served == undone
    assert served["colors"] == draft["colors"]
    check_set(served, photos)

    server.terminate()
    assert server.wait(10) == 0
finally:
    server.kill()
