#!/usr/bin/env -S python3 -B
# Reads back the lesson's sheet, and judges it against the printed tables and the animation.
import random
import re
import subprocess
import xml.etree.ElementTree as xml
from itertools import combinations
from pathlib import Path

from races import COURSES, ROLES, check_each, course, zigzag
from races import along_curve, curves_of, points_in, points_of
from viewer import numbers, tag

# A turn that starts far from its pole, a long name, skiers who stop long before a gate, skaters who
# skid on the flat, with a line about the skis that's about as long as it can be, and a crowd of
# poles that are strewn at random, so that their numbers meet each other, the marks and the edges.
FAR = ["130 200 right", "100 400 left", "20 401 left"]
strew = random.Random(1).uniform
CROWD = [
    f"{10 + side * strew(0.3, 4):.2f} {2 + i / 4} {'left' if side > 0 else 'right'}"
    for i, side in enumerate([1, -1, -1, 1] * 10)
]
EXTREMES = [
    (f"name {'W' * 150}\n" + course("200 420", FAR, ["99 99", "0 0"], "carve 900\nskid 0.4"), "gate 3"),
    (course("20 900", ["9 1 right", "12 890 left"], ["0 0", "0 0"]), "ran out of speed"),
    (course("20 60", zigzag(12, 0), ["0 0", "0 0"], "carve 888.888\nskid 0.888"), "wins", "--skate"),
    (course("20 16", CROWD, ["4 4", "0 0"]), "The planner finished"),
]


def of_class(parent, name):
    return [element for element in parent.iter() if element.get("class") == name]


def offset(element):
    return complex(*numbers(element.get("transform", "0 0")))


# The corners of a path that's made of straight lines, with a list for each unbroken part.
def parts_of(path):
    return [points_in(part) for part in path.get("d").split("M")[1:]]


def distance_to(point, parts):
    def to_segment(a, b):
        share = min(max(((point - a) / (b - a)).real, 0), 1) if a != b else 0
        return abs(a + share * (b - a) - point)

    return min((to_segment(a, b) for part in parts for a, b in zip(part, part[1:])), default=1e9)


# A little more than a letter's width in Helvetica.
def ems(letter):
    return 0.34 if letter in " .,:'()-fijlrt" else 0.62 if letter in "abcdeghknopqsuvxyz0123456789" else 1


# Yields the left, top, right and bottom of each word and mark, and its text if it has any.
def boxes(element, origin=0j, inherited={}):
    style, origin = inherited | element.attrib, origin + offset(element)
    value = lambda name: float(element.get(name, 0))
    points = []
    if tag(element) == "text":
        size = float(style["font-size"])
        width = size * sum(map(ems, element.text))
        left = value("x") - width * {"middle": 0.5, "end": 1}.get(style.get("text-anchor"), 0)
        points = [complex(left, value("y") - 0.9 * size), complex(left + width, value("y") + 0.25 * size)]
    elif tag(element) == "rect":
        points = [0j, complex(value("width"), value("height"))]
    elif tag(element) == "circle":
        points = [value("r") * (1 + 1j), value("r") * (-1 - 1j)]
    elif tag(element) == "path" and element.get("class") != "grid":
        points = sum(parts_of(element), [])
    if points:
        xs, ys = [(origin + p).real for p in points], [(origin + p).imag for p in points]
        pen = float(style.get("stroke-width", 0)) / 2
        yield min(xs) - pen, min(ys) - pen, max(xs) + pen, max(ys) + pen, element.text
    for child in element:
        yield from boxes(child, origin, style)


def is_inside(a, b):
    return b[0] <= a[0] and b[1] <= a[1] and a[2] <= b[2] and a[3] <= b[3]


def is_apart(a, b):
    return a[2] <= b[0] or b[2] <= a[0] or a[3] <= b[1] or b[3] <= a[1]


def check_layout(page, panels):
    assert (page.get("width"), page.get("height")) == ("210mm", "297mm")
    assert not any(tag(element).startswith(("animate", "set")) for element in page.iter())
    paper, *marks = boxes(page)
    assert paper[:4] == (0, 0, 210, 297) and page.find("{*}rect").get("fill") == "#fff"
    assert all(is_inside(mark, (7, 7, 203, 290)) for mark in marks)
    for a, b in combinations([mark for mark in marks if mark[4]], 2):
        assert is_apart(a, b), (a, b)

    for panel in panels:
        frame, *own = boxes(panel, 0j, page.attrib)
        assert all(is_inside(mark, frame) for mark in own)
        assert sum(not is_apart(mark, frame) for mark in marks) == 1 + len(own)
        dashes = [of_class(panel, role + "-track")[0].get("stroke-dasharray") for role in ROLES]
        assert dashes[0] == "none" != dashes[1]


# A panel's map. Its scale is read from the grid, as a coach would read it.
class Map:
    def __init__(self, panel, pole):
        [self.group] = of_class(panel, "map")
        self.pole, self.pole_on_paper = pole, offset(of_class(panel, "pole")[0])
        frame = self.group.find("{*}g/{*}rect")
        self.size = complex(float(frame.get("width")), float(frame.get("height")))
        grid = of_class(panel, "grid")[0].get("d")
        columns = [float(x) for x in re.findall(r"M([\d.]+) 0V", grid)]
        rows = [float(y) for y in re.findall(r"M0 ([\d.]+)H", grid)]
        across, down = ((lines[-1] - lines[0]) / (len(lines) - 1) for lines in (columns, rows))
        assert abs(across - down) < 0.01 and down > 0.99
        assert min(abs(complex(x, y) - self.pole_on_paper) for x in columns for y in rows) < 0.02
        [metres] = re.findall(r"Grid squares are (\d+) m", "".join(panel.itertext()))
        assert metres == "1" or down < 10
        self.scale = down / int(metres)

    def on_paper(self, place):
        return self.pole_on_paper + (place - self.pole) * self.scale

    def shows(self, point):
        return 0.6 < point.real < self.size.real - 0.6 and 0.6 < point.imag < self.size.imag - 0.6

    def marks(self, name):
        return [offset(mark) for mark in of_class(self.group, name)]


def check_run(race, view, role, gate, cells):
    # The track is the animation's, and has a band under just those steps that are smeared there.
    points = [view.on_paper(point) for point in points_of(race.picture.by_id[role + "-track"])]
    smeared = [view.on_paper(points_of(path)[0]) for path in race.picture.by_id[role + "-skids"]]
    track, skids = (parts_of(of_class(view.group, role + name)[0]) for name in ("-track", "-skids"))
    curves = []
    for start, corner, end in curves_of(points):
        curve = along_curve(start, corner, end, 10)
        if end.imag > 0 and start.imag < view.size.imag:
            curves.append(curve)
        if view.shows(curve[5]):
            assert distance_to(curve[5], track) < 0.1
            is_banded = distance_to(curve[5], skids) < 0.1
            assert is_banded == (start in smeared) or abs(end - start) < 0.3
    assert all(distance_to(point, curves) < 0.1 for part in track + skids for point in part[::3])

    starts, misses = view.marks(role + "-start"), view.marks(role + "-miss")
    assert len(starts) == (cells[2] != "-") and len(misses) == (cells[0] == "missed")
    for start in starts:
        place = view.pole + complex(float(cells[1]) * race.open_sides[gate], -float(cells[0]))
        assert abs(start - view.on_paper(place)) < 0.071 * view.scale + 0.05
        assert distance_to(start, track) < 0.1 and view.shows(start)

    # A miss is marked level with the pole, or where he halted above it.
    last = [point for point in points[::2] if point.imag < view.pole_on_paper.imag + 0.02][-1]
    assert all(abs(miss - last) < 0.1 and view.shows(miss) for miss in misses)


def around(point, across, down):
    return point.real - across, point.imag - down, point.real + across, point.imag + down


def check_poles(race, view, own):
    # Every pole that's in view is drawn, and every one that's drawn is where the course has it.
    places = [view.on_paper(pole) for pole in race.poles]
    [own_dot], dots = of_class(view.group, "pole"), of_class(view.group, "other-pole")
    map_box = (0, 0, view.size.real, view.size.imag)
    shown = []
    for dot in dots:
        [gate] = [i for i, place in enumerate(places) if abs(place - offset(dot)) < 0.1]
        assert is_inside(around(offset(dot), 0, 0), map_box)
        assert float(dot.get("r")) < 0.7 * float(own_dot.get("r"))
        shown.append(gate)
    assert own not in shown and len(set(shown)) == len(shown)
    for gate, place in enumerate(places):
        assert gate in shown + [own] or not is_inside(around(place, 0.1, 0.1), map_box), gate

    # Only the panel's own number is bold and on a flag. The others keep clear of all the marks.
    [flag] = [group for group in view.group if group.find("{*}text") is not None]
    labels = {int(text.text) - 1: next(boxes(text)) for text in of_class(view.group, "other-number")}
    assert len(labels) + 1 == len(view.group.findall(".//{*}text")) and set(labels) <= set(shown)
    assert [text.text for text in view.group.iter() if text.get("font-weight")] == [str(own + 1)]
    kinds = [role + kind for role in ROLES for kind in ("-start", "-miss")]
    marks = [flag, own_dot, *dots] + [mark for kind in kinds for mark in of_class(view.group, kind)]
    taken = [box for mark in marks for box in boxes(mark, 0j, {"font-size": 3})]
    for label in labels.values():
        assert is_inside(label, map_box) and all(is_apart(label, box) for box in taken), label

    # A number is beside its pole on the closed side, unless something's in the way there.
    for gate, label in (labels | {own: next(box for box in boxes(flag) if box[4])}).items():
        beside = complex(label[0] + label[2], label[1] + label[3]) / 2 - places[gate]
        assert 1 < -race.open_sides[gate] * beside.real < 7 and abs(beside.imag) < 0.5
    for gate in set(shown) - set(labels):
        half_width = 0.9 * len(str(gate + 1)) + 0.4
        room = around(places[gate] - race.open_sides[gate] * (half_width + 0.6), half_width, 2.1)
        others = taken + list(labels.values())
        assert not is_inside(room, map_box) or not all(is_apart(room, box) for box in others), gate


# The line about the gates and the skis is the table's, and keeps within each picture's margins.
def check_skis_line(race, page):
    line = race.printed.splitlines()[1]
    assert line.endswith(" Both skiers may skate.") == ("--skate" in race.command)
    for picture, right in [(page, 200), (xml.parse("race.svg").getroot(), 1176)]:
        [text] = [text for text in picture.findall("{*}text") if text.text == line]
        [box] = boxes(text)
        assert box[2] <= right, box


def check_lesson(race):
    animation = Path("race.svg").read_bytes()
    command = [*race.command, "--lesson", "sheet.svg"]
    printed = subprocess.run(command, capture_output=True, text=True).stdout
    assert printed.startswith(race.printed) and Path("race.svg").read_bytes() == animation
    rows = [row.split() for row in re.findall(r"^Gate \d+(.*)$", printed[len(race.printed) :], re.M)]
    table = {role: [row[at : at + 5] for row in rows] for role, at in zip(ROLES, (0, 5))}
    for role, degrees in re.findall(r"The (\w+) finished .* through (\d+) degrees", printed):
        assert sum(int(cells[3]) for cells in table[role] if cells[3] != "-") == int(degrees)

    page = xml.parse("sheet.svg").getroot()
    panels = [group for group in page if group.get("id")]
    listed = [int(number) for number in numbers(printed.splitlines()[-1])]
    assert len(panels) == len(listed) == min(len(rows), 6)
    assert all(int(number) in listed for number in re.findall(r"missed gate (\d+)", printed))
    check_layout(page, panels)
    check_skis_line(race, page)
    for number, panel in zip(listed, panels):
        words = " ".join(text.text for text in panel.findall(".//{*}text"))
        assert panel.find("{*}text").text == f"Gate {number}"
        view = Map(panel, race.poles[number - 1])
        check_poles(race, view, number - 1)
        for role in ROLES:
            cells, miss = table[role][number - 1], race.misses.get(role, "no miss")
            assert [text.text for text in of_class(panel, role + "-figures")[0]] == [role.title()] + cells
            assert (f"{role.title()} {miss}" in words) == miss.startswith(f"missed gate {number}:")
            check_run(race, view, role, number - 1, cells)


check_each(check_lesson, courses=COURSES + EXTREMES)
