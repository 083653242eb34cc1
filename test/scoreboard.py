#!/usr/bin/env -S python3 -B
# Plays the built program's pictures, and compares the times that they show with the printed ones.
from races import ROLES, check_each, is_near


def hundredths(seconds):
    return int(seconds.replace(".", ""))


def table_adds_up(race):
    for role in ROLES:
        total = 0
        for section, split, _ in race.results[role]:
            total += hundredths(section)
            assert total == hundredths(split), role
        has_finished = len(race.results[role]) == len(race.levels)
        assert has_finished == (role not in race.misses), role
        if has_finished:
            assert f"The {role} finished in {split} s" in race.printed

    both = zip(race.results["planner"], race.results["aimer"])
    gaps = [hundredths(simple[1]) - hundredths(quick[1]) for quick, simple in both]
    assert gaps == [hundredths(gap) for gap in race.gaps]
    if not race.misses:
        assert f"The planner wins by {race.gaps[-1].lstrip('+')} s." in race.printed


def latest_news(race, role, time):
    news = ["Start"] if time > 0 else []
    for i, (section, split, speed) in enumerate(race.results[role]):
        if time > race.arrival(role, i)[0]:
            gap = race.gaps[i : i + 1] if role == "aimer" else []
            news = [f"{race.labels[i]}: {split}", *gap, f"section {section} s, at {speed} km/h"]
    if role in race.misses and time > race.arrival(role, len(race.results[role]))[0]:
        news = ["Did not finish", race.misses[role]]
    return news


def each_camera_shows_its_own_times(race):
    for time in race.moments():
        for role, camera in race.at(time).cameras.items():
            _title, *shown = [
                shape.text for shape in camera.shapes if shape.text and "gates" not in shape.ids
            ]
            assert shown == latest_news(race, role, time), (role, time, shown)


# For each label in the chart, its empty bar, and then any number and bar that are drawn over it.
def chart_rows(race, frame):
    shapes = frame.map.shapes
    return {
        race.labels.index(label.text): [
            shape for shape in shapes[at + 1 :] if shape.origin == label.origin
        ]
        for at, label in enumerate(shapes)
        if label.text in race.labels
    }


def chart_shows_each_gap_once_both_are_through(race):
    for time in race.moments():
        frame = race.at(time)
        rows = chart_rows(race, frame)
        assert list(rows) == sorted(rows) and len(race.poles) in rows
        assert len(rows) == len(race.levels) or len(race.poles) >= 20 and len(rows) >= 10
        widest = max([abs(float(gap)) for i, gap in enumerate(race.gaps) if i in rows], default=0)
        for i, (empty, *drawn) in rows.items():
            if i >= len(race.gaps) or any(time < race.arrival(role, i)[0] for role in ROLES):
                assert not drawn, (i, time)
                continue

            number, bar = drawn
            gap = float(race.gaps[i])
            assert number.text == race.gaps[i], (i, time)
            assert is_near(bar.number("width") / empty.number("width") * widest, abs(gap)), i
            assert bar.fill == frame.colors["aimer" if gap < 0 else "planner"], i


def still_picture_is_the_end_of_the_race(race):
    assert race.picture.at(None) == race.picture.at(race.picture.seconds - 1e-3)


# The pause is the same whoever is last, so that he's seen to finish.
def loop_waits_for_both(race):
    last = max(race.steps(role)[0][-1] for role in ROLES)
    assert is_near(race.picture.seconds, 1 + last + 4)


check_each(
    table_adds_up,
    each_camera_shows_its_own_times,
    chart_shows_each_gap_once_both_are_through,
    still_picture_is_the_end_of_the_race,
    loop_waits_for_both,
)
