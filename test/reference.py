"""A second plain ray solver, in Python, that makes readings for the scripts beside it."""
import math
from datetime import datetime, timedelta, timezone

START = datetime(2027, 1, 7, tzinfo=timezone.utc)


def timestamp(seconds):
    return (START + timedelta(seconds=seconds)).isoformat(timespec="microseconds")


def distance_km(a, b):
    """Lambert's formula on WGS 84, for two (latitude, longitude) pairs."""
    flattening = 1 / 298.257223563
    u, v = (math.atan((1 - flattening) * math.tan(math.radians(p[0]))) for p in (a, b))
    mean, half = (u + v) / 2, (v - u) / 2
    across = math.sin(math.radians(b[1] - a[1]) / 2)
    angle = 2 * math.asin(math.sqrt(math.sin(half) ** 2 + math.cos(u) * math.cos(v) * across**2))
    if angle == 0:
        return 0
    x = (angle - math.sin(angle)) * (math.sin(mean) * math.cos(half) / math.cos(angle / 2)) ** 2
    y = (angle + math.sin(angle)) * (math.cos(mean) * math.sin(half) / math.sin(angle / 2)) ** 2
    return 6378.137 * (angle - flattening / 2 * (x + y))


def slabs(layers, upper, lower):
    tops = [-math.inf] + [top for top, _ in layers[1:]] + [math.inf]
    cut = [(min(lower, tops[i + 1]) - max(upper, tops[i]), v) for i, (_, v) in enumerate(layers)]
    return [(thickness, speed) for thickness, speed in cut if thickness > 0]


def reach(path, slowness):
    return sum(h * math.tan(math.asin(slowness * v)) for h, v in path)


def time_along(path, slowness, distance):
    return slowness * distance + sum(h * math.cos(math.asin(slowness * v)) / v for h, v in path)


def travel_time(layers, source_depth, station_depth, distance):
    """The first arrival through (top, speed) layers, at a station above the source."""
    path = slabs(layers, station_depth, source_depth)
    low, high = 0, 1 / max(speed for _, speed in path)
    for _ in range(30):
        middle = (low + high) / 2
        low, high = (middle, high) if reach(path, middle) < distance else (low, middle)
    times = [time_along(path, low, distance)]
    for top, speed in layers[1:]:
        if top >= source_depth:
            path = slabs(layers, station_depth, top) + slabs(layers, source_depth, top)
            if all(v < speed for _, v in path) and reach(path, 1 / speed) <= distance:
                times.append(time_along(path, 1 / speed, distance))
    return min(times)
