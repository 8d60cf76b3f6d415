#!/usr/bin/env python3
"""Decodes a saved picture independently, and compares its tiles with the terminal's slices."""
import os
import struct
import subprocess
import zlib

EDGE, SCALE, GAP = 21, 6, 6


def run(*more):
    command = [os.environ["PROGRAM"], "--size", str(EDGE), "--schedule", "250@20", *more]
    return subprocess.run(command, check=True, capture_output=True).stdout.decode()


def read_png(path):
    with open(path, "rb") as file:
        data = file.read()
    assert data[:8] == b"\x89PNG\r\n\x1a\n"
    chunks, at = {}, 8
    while at < len(data):
        end = at + 8 + int.from_bytes(data[at:at + 4], "big")
        assert zlib.crc32(data[at + 4:end]) == int.from_bytes(data[end:end + 4], "big")
        chunks[data[at + 4:at + 8]] = data[at + 8:end]
        at = end + 4
    width, height = struct.unpack(">II", chunks[b"IHDR"][:8])
    rows, stride = zlib.decompress(chunks[b"IDAT"]), 1 + (width + 3) // 4
    assert len(rows) == stride * height
    return lambda x, y: rows[y * stride + 1 + x // 4] >> (6 - 2 * (x % 4)) & 3


run("--out", "run")
pixel = read_png("run/001-250K.png")
for sample in [0, 10, 63]:
    drawn = [line[1:-1] for line in run("--sample", str(sample)).splitlines() if line[:1] == "│"]
    top, left = (GAP + i * (EDGE * SCALE + GAP) for i in divmod(sample, 8))
    for y in range(EDGE * SCALE):
        for x in range(EDGE * SCALE):
            half = "▀▄"[y // SCALE % 2]
            is_b = drawn[y // SCALE // 2][x // SCALE] in ("█", half)
            assert pixel(left + x, top + y) == is_b, (sample, x, y)
