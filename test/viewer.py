# Works out what a browser shows of an animated SVG at one moment. It knows just the parts of SVG
# that gateline uses, and nothing about skiing. A point is a complex number, x + yj.
import cmath
import math
import re
import xml.etree.ElementTree as xml
from bisect import bisect_right
from dataclasses import dataclass, replace
from functools import cache

NUMBER = r"-?(?:\d+\.?\d*|\.\d+)"


def numbers(text):
    return [float(number) for number in re.findall(NUMBER, text)]


def tag(element):
    return element.tag.split("}")[1]


# Something that's drawn, with all that it inherits. It puts its point p at `origin + factor * p`.
@dataclass(frozen=True)
class Shape:
    element: xml.Element = None
    origin: complex = 0j
    factor: complex = 1
    opacity: float = 1.0
    fill: str = None
    stroke: str = None
    stroke_width: float = 1.0
    color: str = None
    ids: tuple = ()  # its own and its ancestors'
    clips: tuple = ()  # the top left and bottom right corner of each

    def place(self, point):
        return self.origin + self.factor * point

    def local(self, point):
        return (point - self.origin) / self.factor

    def is_unclipped(self, point):
        return all(
            a.real <= point.real <= b.real and a.imag <= point.imag <= b.imag for a, b in self.clips
        )

    @property
    def tag(self):
        return tag(self.element)

    @property
    def text(self):
        return "".join(self.element.itertext())

    def number(self, name):
        return float(self.element.get(name, 0))


@cache
def frames(animation):
    seconds = float(animation.get("dur").rstrip("s"))
    times = [float(share) * seconds for share in animation.get("keyTimes").split(";")]
    values = [numbers(value) for value in animation.get("values").split(";")]
    assert times == sorted(times) and times[0] == 0 and times[-1] <= seconds
    assert times[-1] == seconds or animation.get("calcMode") == "discrete"
    assert len(times) == len(values) and animation.get("repeatCount") == "indefinite"
    return times, values


def value_at(animation, time):
    times, values = frames(animation)
    i = bisect_right(times, time) - 1
    if i + 1 == len(times) or animation.get("calcMode") == "discrete":
        return values[i]
    share = (time - times[i]) / (times[i + 1] - times[i])
    return [a + (b - a) * share for a, b in zip(values[i], values[i + 1])]


# A time of None is for a viewer that can't animate.
def attributes(element, time):
    found = dict(element.attrib)
    for child in element if time is not None else []:
        if tag(child) in ("animate", "animateTransform"):
            value = " ".join(f"{part:f}" for part in value_at(child, time))
            kind = child.get("type")
            found[child.get("attributeName")] = f"{kind}({value})" if kind else value
    return found


def transformed(shape, transform):
    for kind, arguments in re.findall(r"(\w+)\((.*?)\)", transform):
        if kind == "translate":
            shape = replace(shape, origin=shape.place(complex(*numbers(arguments))))
        else:
            [amount] = numbers(arguments)
            change = {"scale": amount, "rotate": cmath.rect(1, math.radians(amount))}[kind]
            shape = replace(shape, factor=shape.factor * change)
    return shape


class Picture:
    def __init__(self, path):
        self.root = xml.parse(path).getroot()
        self.by_id = {element.get("id"): element for element in self.root.iter()}

        # A browser silently ignores a reference or an animation that's malformed. These are all
        # checked, even those that are hidden at each moment that a script looks at.
        for element in self.root.iter():
            if tag(element) == "use":
                assert element.get("href").removeprefix("#") in self.by_id
            if "keyTimes" in element.attrib:
                frames(element)

        # Loops of different lengths would drift apart.
        [duration] = {element.get("dur") for element in self.root.iter() if element.get("dur")}
        self.seconds = float(duration.rstrip("s"))

    # The shapes that can be seen, from back to front.
    def at(self, time):
        return list(self.shapes(self.root, Shape(), time))

    def shapes(self, element, parent, time):
        if tag(element) in ("defs", "title", "desc", "animate", "animateTransform"):
            return
        own = attributes(element, time)
        shape = replace(
            transformed(parent, own.get("transform", "")),
            element=element,
            opacity=parent.opacity * float(own.get("opacity", 1)),
            stroke_width=float(own.get("stroke-width", parent.stroke_width)),
            ids=parent.ids + ((own["id"],) if "id" in own else ()),
            **{name: own[name] for name in ("fill", "stroke", "color") if name in own},
        )
        if shape.opacity == 0 or shape.factor == 0:
            return
        if "clip-path" in own:
            [rect] = self.by_id[own["clip-path"].removeprefix("url(#").removesuffix(")")]
            box = attributes(rect, time)
            x, y, width, height = (float(box.get(key, 0)) for key in ("x", "y", "width", "height"))
            corners = shape.place(complex(x, y)), shape.place(complex(x + width, y + height))
            shape = replace(shape, clips=shape.clips + (corners,))

        if tag(element) == "use":
            yield from self.shapes(self.by_id[own["href"].removeprefix("#")], shape, time)
        elif tag(element) in ("svg", "g"):
            for child in element:
                yield from self.shapes(child, shape, time)
        else:
            yield shape
