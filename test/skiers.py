#!/usr/bin/env -S python3 -B
# Plays the built program's pictures, and judges the skiers against the courses and printed times.
import cmath
import math
import re
from itertools import pairwise

from races import PLACE_ERROR, ROLES, TRACK_ERROR, check_each, is_near, points_of

# Over steps of a metre, the error in the places puts a turn's curvature out by up to 0.02 a metre.
CURVATURE_ERROR = 0.021


def passes_gates_at_printed_times(race):
    for role in ROLES:
        clock, places = race.steps(role)
        assert is_near(clock[0], 0) and is_near(places[0], race.start), role
        for number, (_, split, _) in enumerate(race.results[role]):
            [i] = [i for i, place in enumerate(places) if is_near(place.imag, race.levels[number])]

            # The clock drops what's below a hundredth, and key times are good to microseconds.
            assert -1e-5 < clock[i] - float(split) < 0.01 + 1e-5, (role, number)
            if number < len(race.poles):
                room = (places[i] - race.poles[number]).real * race.open_sides[number]
                assert room > 0.2 - PLACE_ERROR, (role, number)
                assert race.closest(role, number) > 0.2 - TRACK_ERROR, (role, number)


def every_view_agrees(race):
    for time in race.steps("planner")[0] + race.steps("aimer")[0]:
        frame = race.at(time)
        assert frame.colors["planner"] != frame.colors["aimer"]
        for role, rival in (ROLES, ROLES[::-1]):
            feet, color = frame.feet(role), frame.colors[role]
            own, ghost = frame.cameras[role].helmet(role), frame.cameras[rival].helmet(role)
            assert own.opacity == 1 > ghost.opacity and own.color == ghost.color == color
            assert own.is_unclipped(own.origin) and own.is_unclipped(own.place(-2.4j)), (role, time)
            assert is_near(frame.cameras[rival].feet(role), feet), (role, time)
            [dot] = [each for each in frame.map.shapes if (each.tag, each.fill) == ("circle", color)]
            assert is_near(frame.map.metres(dot), feet), (role, time)

            # His track reaches from the start to his feet, and no further.
            for view in [frame.map, *frame.cameras.values()]:
                track = view.within(role + "-track")[0]
                top_left, bottom_right = map(view.ground.local, track.clips[-1])
                assert track.stroke == color and is_near(view.metres(track, feet), feet)
                assert top_left.real <= 0 and bottom_right.real >= race.width
                assert is_near(top_left.imag, 0) and is_near(bottom_right.imag, feet.imag)


def tracks_follow_skiers(race):
    for role in ROLES:
        _, places = race.steps(role)
        points = points_of(race.picture.by_id[role + "-track"])
        ends, corners = points[::2], points[1::2]
        assert len(ends) == len(places) and all(map(is_near, ends, places)), role

        # Each curve leaves in the direction that the last one came in, so the track has no kinks.
        for before, place, after in zip(corners, ends[1:], corners[1:]):
            assert abs(cmath.phase((after - place) / (place - before))) < 0.05, (role, place)
        for smear in race.picture.by_id[role + "-skids"]:
            assert tuple(points_of(smear)) in zip(ends, ends[1:]), role


# In degrees from straight down the map, toward the right.
def heading(direction):
    return math.degrees(math.atan2(direction.real, direction.imag))


def balancing_lean(speed, curvature):
    return max(-62, min(62, math.degrees(math.atan(speed**2 * curvature / 9.81))))


# A drawn track's heading at each place, which is from the corner before it to the one after.
def headings_of(path):
    points = points_of(path)
    corners = [points[0], *points[1::2], points[-1]]
    return [heading(after - before) for before, after in pairwise(corners)]


# Along an arc, the heading's sine changes by the descent times the curvature.
def curvature_of(start, end, chord):
    return (math.sin(math.radians(end)) - math.sin(math.radians(start))) / chord.imag


def skiers_lean_into_turns(race):
    for role in ROLES:
        clock, places = race.steps(role)
        headings = headings_of(race.picture.by_id[role + "-track"])
        for i in range(1, len(places) - 1):
            before, after = places[i] - places[i - 1], places[i + 1] - places[i]
            distance = abs(before) + abs(after)
            curvature = (
                curvature_of(headings[i - 1], headings[i], before)
                + curvature_of(headings[i], headings[i + 1], after)
            ) / 2
            speed = distance / (clock[i + 1] - clock[i - 1])
            camera = race.at(clock[i]).cameras[role]
            parts = camera.within(role + "-figure")

            # The speed here is a mean on the map, which is within a tenth of that along the snow.
            leans = [
                balancing_lean(speed * share, curvature + error)
                for share in (0.9, 1.1)
                for error in (-CURVATURE_ERROR, CURVATURE_ERROR)
            ]
            head = camera.metres(camera.helmet(role), -1j) - places[i]
            lean = round(heading(head.conjugate()), 2)  # as the picture writes it
            assert round(min(leans), 2) <= lean <= round(max(leans), 2), (role, i)

            # A skid swings the skis up to 35 degrees further into the turn, and throws snow out.
            [skis] = [part for part in parts if part.tag == "ellipse"]
            pointing = heading(camera.metres(skis, 1j) - places[i])
            swing = pointing - headings[i]
            assert -8 < swing * math.copysign(1, curvature) < 35 + 8, (role, i)
            snow = [part for part in parts if (part.tag, part.fill) == ("circle", "#fff")]
            thrown = (camera.metres(snow[0], snow[0].number("cx")) - places[i]).real if snow else 0
            if abs(curvature) > 1 / race.carving_radius + CURVATURE_ERROR:
                assert thrown * curvature < 0, (role, i)


def marks_can_be_seen(race):
    frame = race.at(0)
    for role in ROLES:
        skidded = re.search(f"The {role} finished .* through ([0-9]+) degrees", race.printed)
        for view in [frame.map, *frame.cameras.values()]:
            track, smears = view.within(role + "-track")[0], view.within(role + "-skids")
            assert track.stroke_width * abs(track.factor) > 1.5, role  # pixels
            assert len(smears) == len(race.picture.by_id[role + "-skids"]), role
            assert smears or not skidded or skidded[1] == "0", role
            for smear in smears:
                assert (smear.stroke, smear.clips) == (track.stroke, track.clips), role
                assert smear.stroke_width >= 0.3, role


check_each(
    passes_gates_at_printed_times,
    every_view_agrees,
    tracks_follow_skiers,
    skiers_lean_into_turns,
    marks_can_be_seen,
)
