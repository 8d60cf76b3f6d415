#!/usr/bin/env python3
"""Decodes the saved pictures independently, and compares them with the terminal's slices."""
import csv
import os
import struct
import subprocess
import zlib

EDGE, SCALE, GAP = 21, 6, 6


def run(*more):
    command = [os.environ["PROGRAM"], "--size", str(EDGE), "--schedule", "250@20", *more]
    return subprocess.run(command, check=True, capture_output=True).stdout.decode()


def read_png(path):
    with open(path, "rb") as file:
        data = file.read()
    assert data[:8] == b"\x89PNG\r\n\x1a\n"
    chunks, at = {}, 8
    while at < len(data):
        end = at + 8 + int.from_bytes(data[at:at + 4], "big")
        assert zlib.crc32(data[at + 4:end]) == int.from_bytes(data[end:end + 4], "big")
        chunks[data[at + 4:at + 8]] = data[at + 8:end]
        at = end + 4
    width, height = struct.unpack(">II", chunks[b"IHDR"][:8])
    rows, stride = zlib.decompress(chunks[b"IDAT"]), 1 + (width + 3) // 4
    assert len(rows) == stride * height
    colors = [chunks[b"PLTE"][at:at + 3].hex() for at in range(0, 12, 3)]
    return (lambda x, y: rows[y * stride + 1 + x // 4] >> (6 - 2 * (x % 4)) & 3), colors, (width, height)


run("--out", "run")
pixel, colors, size = read_png("run/001-250K.png")
for sample in [0, 10, 63]:
    drawn = [line[1:-1] for line in run("--sample", str(sample)).splitlines() if line[:1] == "│"]
    top, left = (GAP + i * (EDGE * SCALE + GAP) for i in divmod(sample, 8))
    for y in range(EDGE * SCALE):
        for x in range(EDGE * SCALE):
            half = "▀▄"[y // SCALE % 2]
            is_b = drawn[y // SCALE // 2][x // SCALE] in ("█", half)
            assert pixel(left + x, top + y) == is_b, (sample, x, y)

# A side view's bottom row is its picture's top row, apart from the stranded atoms.
run("--film", "--fraction", "0.2", "--out", "film")
pixel, _, _ = read_png("film/001-250K.png")
side, side_colors, side_size = read_png("film/side-001-250K.png")
assert side_size == size and side_colors == colors[:3] + ["d62828"]
A, B, WHITE, RED = range(4)
assert all((side(x, y) == WHITE) == (pixel(x, y) == WHITE) for x in range(size[0]) for y in range(size[1]))
with open("film/film.csv") as file:
    has_b_path = [row["b_path"] == "1" for row in csv.DictReader(file)]
seen = set()
for sample in range(64):
    top, left = (GAP + i * (EDGE * SCALE + GAP) for i in divmod(sample, 8))
    for x in range(left, left + EDGE * SCALE):
        pair = (pixel(x, top), side(x, top + EDGE * SCALE - 1))
        assert pair in [(A, A), (B, RED)] or (pair == (B, B) and has_b_path[sample]), (sample, x)
        seen.add(pair)
assert len(seen) == 3
