#!/usr/bin/env python3
"""Measures the labels that are off the route, in a screenshot. A page test can't read a color."""
import re
import struct
import subprocess
import zlib

# Small letters only reach their full color when they're several pixels wide.
RATIO = 3
STEPS = f"""
tab = open_tab("/"); tab.resize(390, 800, pixel_ratio: {RATIO}.0); tab.set_reduced_motion(true)
tab.click("Winter"); tab.click("What if?")
tab.type("What changes", "Arctic cod"); tab.type("Who is affected", "Ringed seals")
tab.click("Winter"); wait(2s); tab.screenshot("labels")
tab.bounding_boxes(css(":is(#token-owl, #token-beluga).faint .label > *, #token-seal .label b"))
"""


def read_png(path):
    data = open(path, "rb").read()
    width, height, _, kind = struct.unpack(">IIBB", data[16:26])
    size, packed, at = {2: 3, 6: 4}[kind], b"", 8
    while at < len(data):
        length, name = struct.unpack(">I4s", data[at:at + 8])
        if name == b"IDAT":
            packed += data[at + 8:at + 8 + length]
        at += length + 12

    raw, stride = zlib.decompress(packed), width * size + 1
    rows, above = [], bytes(size + stride)
    for y in range(height):
        method = raw[y * stride]
        row = bytearray(size) + raw[y * stride + 1:(y + 1) * stride]
        for i in range(size, len(row)):
            left, up, corner = row[i - size], above[i], above[i - size]
            if method == 4:
                guess = min(left, up, corner, key=lambda it: abs(left + up - corner - it))
            else:
                guess = (0, left, up, (left + up) // 2)[method]
            row[i] = (row[i] + guess) % 256
        rows.append([bytes(row[i:i + 3]) for i in range(size, len(row), size)])
        above = row
    return rows


def luminance(pixel):
    shares = [value / 255 for value in pixel]
    red, green, blue = [s / 12.92 if s <= 0.04045 else ((s + 0.055) / 1.055) ** 2.4 for s in shares]
    return 0.2126 * red + 0.7152 * green + 0.0722 * blue


def ink_and_paper(rows, box):
    x, y, width, height = [round(float(number) * RATIO) for number in box]
    pixels = sorted(luminance(it) for row in rows[y:y + height] for it in row[x:x + width])
    return pixels[len(pixels) // 100], pixels[len(pixels) * 3 // 4]


printed = subprocess.check_output(
    ["stet", "eval", "-v", "site/src/app.stet"], input="; ".join(STEPS.strip().splitlines()), text=True
)
boxes = re.findall(r"x: ([\d.]+), y: ([\d.]+), width: ([\d.]+), height: ([\d.]+)", printed)
assert len(boxes) == 5, printed

picture = read_png("tmp/screenshots/labels.png")
(_, paper_on_route), *off_route = [ink_and_paper(picture, box) for box in boxes]
for ink, paper in off_route:
    contrast = (paper + 0.05) / (ink + 0.05)
    print(f"{contrast:.1f} to 1")
    assert contrast >= 4.5, "a label off the route is too faint"
    assert paper < 0.8 * paper_on_route, "the route doesn't stand out"
