#!/usr/bin/env python3
"""Runs the examples, and checks the rules on the files that they write, decoded by Python's zlib."""
import array, collections, itertools, math, pathlib, re, struct, sys, textwrap, zlib

import program

PROJECT = pathlib.Path(__file__).resolve().parent.parent
FIRST = (PROJECT / "examples/first.tread").read_text()
TRAIL = (PROJECT / "examples/trail.tread").read_text()
BLOCKS = (PROJECT / "examples/blocks.tread").read_text()


def report_of(size):
    return pathlib.Path(f"out/size-{size}-report.txt").read_text()


def draw(job, size, pixel=0.1):
    """Draws one size of an example, and returns its report."""
    program.run(job.replace("pixel 0.1", f"pixel {pixel}"), "--size", size, check=True)
    return report_of(size)


def read_png(path):
    file, at, stream = pathlib.Path(path).read_bytes(), 8, b""
    assert file[:8] == b"\x89PNG\r\n\x1a\n"
    while at < len(file):
        end = at + 8 + int.from_bytes(file[at:at + 4], "big")
        assert zlib.crc32(file[at + 4:end]) == int.from_bytes(file[end:end + 4], "big")
        if file[at + 4:at + 8] == b"IDAT":
            stream += file[at + 8:end]
        at = end + 4
    width, height, depth = struct.unpack(">IIB", file[16:25])
    data, size = zlib.decompress(stream), width * depth // 8
    assert len(data) == height * (size + 1)
    rows, row = [], bytes(size)
    for start in range(0, len(data), size + 1):
        assert data[start] == 2
        row = bytes((a + b) & 255 for a, b in zip(row, data[start + 1:start + 1 + size]))
        pixels = array.array("H" if depth == 16 else "B", row)
        if sys.byteorder == "little":
            pixels.byteswap()
        rows.append(pixels)
    return rows


def check_minimum(rows):
    assert min(p for row in rows for p in row if p) == 2000


def check_walls(rows):
    """The examples' steepest slope is 6 degrees, and their pixel is 100 micrometers."""
    most = math.ceil(100 / math.tan(math.radians(6)))
    for above, row in zip(rows, rows[1:]):
        for here, beside, over in zip(row, row[1:], above):
            assert not (here and beside) or abs(here - beside) <= most
            assert not (here and over) or abs(here - over) <= most


def check_first_job():
    """README.md shows this job, what it prints and its report."""
    printed = program.run(FIRST, check=True, capture_output=True).stdout
    readme = (PROJECT / "README.md").read_text(encoding="utf-8")
    for shown in (FIRST, printed, report_of("42")):
        assert textwrap.indent(shown, "    ") in readme, shown


def check_trail_foot(foot, rows, report):
    check_minimum(rows)
    check_walls(rows)
    volume = sum(map(sum, rows)) * 100 * 100 / 1e12
    assert f"{foot} volume: {volume:.3f} cm3" in report

    for row, shades in zip(rows, read_png(f"out/size-42-{foot}-thin.png"), strict=True):
        assert [0 < p < 3000 for p in row] == [shade in (1, 2) for shade in shades]
    thin_area = sum(0 < p < 3000 for row in rows for p in row) / 100
    assert f"{foot} thin spots: 1\n  {thin_area:.3f} mm2" in report

    for row, grays in zip(rows, read_png(f"out/size-42-{foot}-relief.png"), strict=True):
        assert [p == 0 for p in row] == [gray == 255 for gray in grays]


def check_trail():
    report = draw(TRAIL, "42")
    soles = {foot: read_png(f"out/size-42-{foot}-height.png") for foot in ("right", "left")}
    for foot, rows in soles.items():
        check_trail_foot(foot, rows, report)

    # The soles differ only in the two lines of lettering, from 90 to 121 mm ahead of the heel.
    pairs = zip(soles["right"], soles["left"], strict=True)
    differing = [280.1 - y / 10 for y, (right, left) in enumerate(pairs) if right[::-1] != left]
    assert differing and all(90 < ahead < 121.5 for ahead in differing)

    # There's only plain sole where a removed lug would have been.
    removed = re.findall(r"climber\S+ [\d.]+ mm2 at pixel (\d+),(\d+)", report)
    assert removed and all(soles["right"][int(y)][int(x)] == 5000 for x, y in removed)


def check_speck():
    """At a fine pixel, a speck comes off the bumper, which stays."""
    assert "\n  bumper: 0.001 mm2 at pixel 2014,611, part of it stays\n" in draw(TRAIL, "46", pixel=0.02)


def check_child_size():
    """A child's size has a lower plain sole and lower lugs, and keeps the minimum and the slopes."""
    report = draw(TRAIL.replace("size 36", "size 28 length 180 width 72 thickness 70 size 36"), "28")
    assert report.startswith("size 28: 180.0 x 72.0 mm, thickness 70%\n")
    rows = read_png("out/size-28-right-height.png")
    commonest = collections.Counter(p for row in rows for p in row).most_common(3)
    assert {level for level, _ in commonest} == {0, 3500, 6300}
    check_minimum(rows)
    check_walls(rows)


def check_blocks():
    report = draw(BLOCKS, "42")
    rows = read_png("out/size-42-right-height.png")
    check_walls(rows)

    # Only the pieces that have the area are listed as too narrow, and none is left behind.
    removed = re.findall(r"([\d.]+) mm2 at pixel (\d+),(\d+)(, too narrow)?(?:, part of it stays)?\n", report)
    assert {bool(narrow) for *_, narrow in removed} == {False, True}
    for area, x, y, narrow in removed:
        assert (float(area) >= 25) == bool(narrow) and rows[int(y)][int(x)] == 5000

    def row_at(ahead):
        return rows[round((280.1 - ahead) * 10)]

    # Across the heel, each channel's floor is the 3 mm that was drawn. The wall beside it may end a pixel early.
    floors = [len(list(same)) for thickness, same in itertools.groupby(row_at(31)) if thickness == 5000]
    assert len(floors) == 2 and all(30 <= floor <= 32 for floor in floors), floors

    # The studs' grid covers the sole, but they stand only in the arch.
    assert 7500 in row_at(113)
    assert all(max(row_at(ahead)) == 5000 for ahead in (20, 42, 69, 80, 146))


def check_tallest_image(example, rest_of_size, columns):
    """The tallest image that's allowed comes out with nearly the volume of a coarser one."""
    job = example.replace("length 280", f"length 399.98 {rest_of_size}")
    reports = [draw(job, "42", pixel) for pixel in (0.01, 0.02)]
    assert f"{columns} x 40000 pixels" in reports[0]
    fine, coarse = (float(re.search(r"right volume: (\S+)", report)[1]) for report in reports)
    assert abs(fine / coarse - 1) < 0.005, (fine, coarse)


check_first_job()
check_trail()
check_speck()
check_child_size()
check_blocks()
check_tallest_image(TRAIL, "width 15", columns=1502)
check_tallest_image(TRAIL, "width 15 thickness 200", columns=1502)
check_tallest_image(BLOCKS, "width 40", columns=4002)
