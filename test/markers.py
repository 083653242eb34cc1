#!/usr/bin/env -S python3 -B
# Plays the built program's pictures, and judges the gates, the start, the finish and the crosses.
from races import ROLES, TRACK_ERROR, check_each, is_near
from viewer import numbers

RED = "#d92d20"


def course_is_drawn_as_it_was_set(race):
    frame = race.at(0)
    for view in [frame.map, *frame.cameras.values()]:
        ground = view.ground
        assert (ground.number("width"), ground.number("height")) == (race.width, race.length)
        assert ground.factor.real > 0 and ground.factor.imag == 0  # It isn't turned or mirrored.

        hut, finish, _checks, *gates = view.within("gates")
        assert is_near(view.metres(hut), race.start) and is_near(view.metres(finish), 0)
        assert numbers(finish.element.get("d")) == [0, race.length, race.width]

        feet = [view.metres(shape) for shape in gates if shape.tag == "circle"]
        flags = [shape for shape in gates if shape.element.get("d", "").endswith("z")]
        labels = [shape for shape in gates if shape.tag == "text"]
        assert len(feet) == len(flags) == len(labels) == len(race.poles)
        for i, pole in enumerate(race.poles):
            assert is_near(feet[i], pole) and labels[i].text == str(i + 1), i

            # The flag hangs on the closed side, and has the number on it.
            x, _, width, *_ = numbers(flags[i].element.get("d"))
            tip = view.metres(flags[i], x + width) - pole
            label = view.metres(labels[i], labels[i].number("x")) - pole
            assert is_near(view.metres(flags[i], x), pole), i
            assert tip.real * race.open_sides[i] < 0 and 0 < label.real / tip.real < 1, i


# The map's panel is drawn just before the ground, and the gap chart takes up its right side.
def whole_slope_fits_beside_the_chart(race):
    view = race.at(0).map
    panel = view.shapes[view.shapes.index(view.ground) - 1]
    [chart] = [shape for shape in view.shapes if shape.text.startswith("Aimer's gap")]
    top = panel.number("y")
    for corner in map(view.ground.place, (0, complex(race.width, race.length))):
        assert panel.number("x") < corner.real < chart.origin.real
        assert top < corner.imag < top + panel.number("height")


def crosses(view):
    rings = [shape for shape in view.shapes if (shape.tag, shape.stroke) == ("circle", RED)]
    return [view.metres(ring) for ring in rings]


def are_near(places, expected):
    return len(places) == len(expected) and all(map(is_near, places, expected))


def each_miss_is_marked_from_when_it_happens(race):
    misses = {role: race.arrival(role, len(race.results[role])) for role in race.misses}
    for time in race.moments():
        frame = race.at(time)
        marked = {role: [place] for role, (when, place) in misses.items() if time > when}
        for role in ROLES:
            assert are_near(crosses(frame.cameras[role]), marked.get(role, [])), (role, time)
        assert are_near(crosses(frame.map), marked.get("aimer", []) + marked.get("planner", []))


def each_miss_looks_as_it_is_named(race):
    for role, words in race.misses.items():
        i = len(race.results[role])
        target, reason = words.removeprefix("missed ").split(": ")
        assert target == (f"gate {i + 1}" if i < len(race.poles) else "the finish")

        _, place = race.arrival(role, i)
        if is_near(place.imag, race.levels[i]):
            room = (place - race.poles[i]).real * race.open_sides[i]
            if reason == "straddled the pole":
                assert race.closest(role, i) < 0.2 + TRACK_ERROR
            else:
                assert reason == "wrong side of the pole" and room <= -0.2
                assert race.closest(role, i) > 0.2 - TRACK_ERROR
        else:
            is_at_edge = min(place.real, race.width - place.real) < 1
            assert reason == ("left the slope" if is_at_edge else "ran out of speed")


check_each(
    course_is_drawn_as_it_was_set,
    whole_slope_fits_beside_the_chart,
    each_miss_is_marked_from_when_it_happens,
    each_miss_looks_as_it_is_named,
)
