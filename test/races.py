# Runs the built program on courses that end in every way, for the scripts that judge its picture.
# What they expect comes from the course and the printed table, and never from the program's code.
import os
import re
import subprocess
from functools import cache
from pathlib import Path

from viewer import Picture, frames, numbers

PAUSE_BEFORE = 1.0
PLACE_ERROR = 0.0051  # A skier's places are written to a centimetre.
TRACK_ERROR = 0.01  # So are a track's, both across and down, and its curves are nearly arcs.
ROLES = ("planner", "aimer")
EXAMPLES = Path(__file__).parent.parent / "examples"


def course(slope, gates, rows, skis="carve 8\nskid 0.6"):
    lines = [f"slope {slope}", skis] + [f"gate {gate}" for gate in gates]
    return "\n".join(lines + [f"heights {row}" for row in rows])


def zigzag(count, offset):
    return [
        f"{10 + offset} {4 * i} right" if i % 2 else f"{10 - offset} {4 * i} left"
        for i in range(1, count + 1)
    ]


# Each course comes with words that its results have, so that it goes on testing what it's here for.
# Any options follow those.
COURSES = [
    ((EXAMPLES / "club-hill.txt").read_text(), "The planner wins"),
    ((EXAMPLES / "hairpin.txt").read_text(), "The aimer missed gate 5: wrong side"),
    (course("20 92", zigzag(22, -0.1), ["14 14", "0 0"], "carve 12\nskid 0.3"), "The planner wins"),
    (course("20 23", zigzag(4, 0.2), ["4 4", "0 0"], "carve 4\nskid 0.3"), "straddled"),
    (course("40 30", ["20 8 left", "31 14 right"], ["9 9", "0 0"]), "The aimer finished"),
    (course("40 30", ["20 8 left", "35 14 right"], ["9 9", "0 0"]), "aimer missed gate 2: straddled"),
    (course("16 30", ["10 10 right", "1 11 left"], ["8 8", "0 0"]), "planner missed gate 2: wrong"),
    (course("16 40", ["10 10 right"], ["5 5", "0 0", "6 6"]), "planner missed the finish: ran out"),
    (course("12 24", ["11 8 right", "8 18 left"], ["8 8", "0 0"]), "aimer missed gate 2: left the"),
    (course("30 40", ["15 12 right", "5 20 left"], ["12 12", "0 0"]), " -0."),
    ((EXAMPLES / "flat-start.txt").read_text(), "The planner wins", "--skate"),
]


# The map or a camera: its shapes at one moment, and where they are on the slope.
class View:
    def __init__(self, shapes):
        self.shapes = shapes
        self.ground = self.within("ground")[0]

    def within(self, id):
        return [shape for shape in self.shapes if id in shape.ids]

    def metres(self, shape, point=0j):
        return self.ground.local(shape.place(point))

    def helmet(self, role):
        shapes = self.within(role + "-figure")
        [helmet] = [shape for shape in shapes if shape.fill == "currentColor"]
        return helmet

    def feet(self, role):
        return self.metres(self.helmet(role))


# The whole picture at one moment. A camera belongs to the skier that its title names.
class Frame:
    def __init__(self, shapes):
        self.cameras, self.colors = {}, {}
        for role in ROLES:
            [at] = [i for i, shape in enumerate(shapes) if shape.text.startswith(role.title() + " ")]
            window = shapes[at].clips
            self.cameras[role] = View([shape for shape in shapes if shape.clips[:1] == window])
            self.colors[role] = shapes[at - 1].fill  # the banner behind the title
        windows = [camera.ground.clips for camera in self.cameras.values()]
        self.map = View([shape for shape in shapes if shape.clips[:1] not in windows])

    def feet(self, role):
        return self.cameras[role].feet(role)


class Race:
    def __init__(self, text, words, *options):
        Path("course").write_text(text)
        self.command = [os.environ["PROGRAM"], *options, "course"]
        run = subprocess.run(self.command, capture_output=True, text=True)
        self.printed = run.stdout
        assert words in self.printed, (words, run)
        assert run.returncode == ("The planner missed" in self.printed), run
        self.picture = Picture("race.svg")

        lines = [line.split("#")[0].split() for line in text.splitlines()]
        settings = {line[0]: line[1:] for line in lines if line}
        self.width, self.length = map(float, settings["slope"])
        self.start = float(settings.get("start", [self.width / 2])[0])
        self.carving_radius = float(settings["carve"][0])
        gates = [line[1:] for line in lines if line[:1] == ["gate"]]
        self.poles = [complex(float(x), float(y)) for x, y, _ in gates]
        self.open_sides = [1 if side == "right" else -1 for _, _, side in gates]
        self.levels = [pole.imag for pole in self.poles] + [self.length]

        rows = re.findall(r"^(Gate \d+|Finish) +(.*)$", self.printed, re.MULTILINE)
        assert len(rows) == len(self.levels)
        self.labels = [label for label, _ in rows]
        cells = [row.split() for _, row in rows]
        self.gaps = [row[6] for row in cells if len(row) == 7]

        # For each skier, the section, the time and the speed at each checkpoint that he passed.
        self.results = {
            role: [row[at : at + 3] for row in cells if row[at + 1] != "-"]
            for role, at in zip(ROLES, (0, 3))
        }
        self.misses = dict(re.findall(r"^The (\w+) (missed .*)\.$", self.printed, re.MULTILINE))

    # The picture at a time on the race's clock.
    @cache
    def at(self, time):
        return Frame(self.picture.at(time + PAUSE_BEFORE))

    # When each of a skier's steps ends, from the start on, and where his camera shows him then.
    @cache
    def steps(self, role):
        times, _ = frames(self.picture.by_id[role + "-figure"].find("{*}g/{*}animateTransform"))
        clock = [time - PAUSE_BEFORE for time in times[1:-1]]
        return clock, [self.at(time).feet(role) for time in clock]

    # The time and the place of a skier at a checkpoint, or of his last step if he halts above it.
    def arrival(self, role, checkpoint):
        level = self.levels[checkpoint] + 1e-3
        return [(time, place) for time, place in zip(*self.steps(role)) if place.imag < level][-1]

    # How near a skier's drawn track comes to a gate's pole.
    def closest(self, role, gate):
        points, pole = points_of(self.picture.by_id[role + "-track"]), self.poles[gate]
        return min(
            abs(point - pole)
            for start, corner, end in curves_of(points)
            if start.imag - 1 < pole.imag < end.imag + 1
            for point in along_curve(start, corner, end, 200)
        )

    # Just before and after anything should change, and the two ends of the loop.
    def moments(self):
        times = {self.arrival(role, i)[0] for role in ROLES for i in range(len(self.levels))}
        ends = [-PAUSE_BEFORE, self.picture.seconds - PAUSE_BEFORE - 1e-3]
        return sorted(ends + [time + offset for time in times | {0} for offset in (-1e-3, 1e-3)])


def points_in(path_data):
    parts = numbers(path_data)
    return [complex(x, y) for x, y in zip(parts[::2], parts[1::2])]


def points_of(path):
    return points_in(path.get("d"))


# The start, the corner and the end of each step's curve, from the points of a drawn track.
def curves_of(points):
    return zip(points[::2], points[1::2], points[2::2])


# The points that cut a step's curve into pieces, with both of its ends.
def along_curve(start, corner, end, pieces):
    shares = (i / pieces for i in range(pieces + 1))
    return [(1 - t) ** 2 * start + 2 * t * (1 - t) * corner + t**2 * end for t in shares]


def is_near(a, b):
    return abs(a - b) < 1e-3


def check_each(*checks, courses=COURSES):
    for number, (text, words, *options) in enumerate(courses):
        print(f"course {number}: {words}")
        race = Race(text, words, *options)
        for check in checks:
            check(race)
