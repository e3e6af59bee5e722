#!/usr/bin/env python3
# Takes pictures of the page, and checks that its words stand out from what's behind them. A page
# test can't do this, since it sees no colors but the canvas's.
import collections, itertools, re, struct, subprocess, sys, zlib

LEAST_CONTRAST = 4.5
START = 'tab.click("First Light")'
FAILED_SAVE = START + '; tab.set_storage_full(true); tab.click("Mute")'
RECORDS = '{"best":{"first_light":{"tenths":189,"water":3,"toppled":30,"camps":1,"is_flawless":true}}}'
NOTICE = "#notices p > *"
CARD = "dialog :is(h2, p, li, kbd, button)"

# Each screen has the steps that lead to it from the menu, and the elements to read there.
SCREENS = {
    "menu": (f'tab.store(:local, "records", `{RECORDS}`)', ".menu :is(h1, p, strong, small, em, input, .wild button)"),
    "run": (START, ".hud :is(h1, dt, dd), .hints p, .pad span"),
    "pause": (START + '; tab.press("p")', CARD),
    "result": (START + '; hold(tab, "right", 200ms); wait(8s)', CARD),
    "failed-save": (FAILED_SAVE, NOTICE),
    "failed-save-on-a-card": (FAILED_SAVE + '; tab.press("p")', NOTICE),
}


def photograph(name, is_dark, steps, selector):
    """Returns the picture's rows of pixels, and the box of each element that the selector finds."""
    line = (
        f"tab = open_game(); tab.set_dark_mode({str(is_dark).lower()}); "
        f'{steps}; wait(1s); tab.screenshot("{name}"); '
        f'tab.bounding_boxes(css("{selector}"))'
        '.map(box => "box {box.x} {box.y} {box.width} {box.height};").join("")'
    )
    command = ["stet", "eval", "site/src/app.stet", "--json", "--for", "5m", line]
    output = subprocess.run(command, capture_output=True, text=True)
    boxes = {
        tuple(round(float(number)) for number in found.split())
        for found in re.findall(r"box ([-\d. ]+);", output.stdout)
    }
    if not boxes:
        sys.exit(f"{name}: found nothing to read\n{output.stdout}{output.stderr}")
    return read_png(f"tmp/screenshots/{name}.png"), sorted(boxes)


def read_png(path):
    with open(path, "rb") as file:
        data = file.read()
    width, height, _, color_type = struct.unpack(">IIBB", data[16:26])
    size = {2: 3, 6: 4}[color_type]
    packed, at = b"", 8
    while at < len(data):
        length, kind = struct.unpack(">I4s", data[at : at + 8])
        if kind == b"IDAT":
            packed += data[at + 8 : at + 8 + length]
        at += length + 12

    raw, stride = zlib.decompress(packed), width * size + 1
    rows, above = [], bytes(stride - 1)
    for start in range(0, height * stride, stride):
        row = bytearray(raw[start + 1 : start + stride])
        for at, up in enumerate(above):
            left, corner = (row[at - size], above[at - size]) if at >= size else (0, 0)
            row[at] = (row[at] + predicted(raw[start], left, up, corner)) % 256
        rows.append([tuple(row[at : at + 3]) for at in range(0, len(row), size)])
        above = row
    return rows


def predicted(png_filter, left, up, corner):
    if png_filter == 4:
        return min(left, up, corner, key=lambda near: abs(left + up - corner - near))
    return (0, left, up, (left + up) // 2)[png_filter]


def luminance(color):
    red, green, blue = (
        part / 255 / 12.92 if part <= 10 else ((part / 255 + 0.055) / 1.055) ** 2.4 for part in color
    )
    return 0.2126 * red + 0.7152 * green + 0.0722 * blue


def contrast(rows, box):
    """Compares a box's commonest color, which is its background, with the one that's least like it."""
    x, y, width, height = box
    colors = collections.Counter(color for row in rows[y : y + height] for color in row[x : x + width])
    paper = luminance(colors.most_common(1)[0][0]) + 0.05
    inks = [luminance(color) + 0.05 for color in colors]
    return max(max(inks) / paper, paper / min(inks))


faults = []
for (screen, (steps, selector)), mode in itertools.product(SCREENS.items(), ["light", "dark"]):
    name = f"{screen}-{mode}"
    rows, boxes = photograph(name, mode == "dark", steps, selector)
    for box in boxes:
        if (found := contrast(rows, box)) < LEAST_CONTRAST:
            faults.append(f"{name}: the words at {box} have a contrast of {found:.2f}")
sys.exit("\n".join(faults) or None)
