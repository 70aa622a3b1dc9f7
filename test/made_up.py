"""Makes up earthquakes for the scripts beside it, and writes their files in the working folder."""
import random
from collections import Counter, defaultdict

from reference import distance_km, timestamp, travel_time

HEADER = "event,station,phase,time,error_s"
CRUST = [(0, 4.5, 2.6), (3, 5.9, 3.4), (10, 5.6, 3.2), (16, 6.6, 3.8), (33, 8.0, 4.5)]
rng = random.Random(1)


def scatter(degrees):
    return (-7.9 + rng.uniform(-degrees, degrees), 110.4 + rng.uniform(-degrees, degrees))


def predict(layers, phase, source, station):
    speeds = [(top, vp if phase == "P" else vs) for top, vp, vs in layers]
    return travel_time(speeds, source[2], -station[2] / 1000, distance_km(source, station))


def write_csv(name, header, rows):
    with open(name, "w") as file:
        file.write(header + "\n" + "".join(",".join(map(str, row)) + "\n" for row in rows))


def write_tables(layers, stations):
    """Writes `layers` and `stations`. Each station's place and elevation are under its code."""
    station_rows = [(code, *station) for code, station in stations.items()]
    write_csv("layers", "top_km,vp_km_s,vs_km_s", layers)
    write_csv("stations", "station,latitude,longitude,elevation_m", station_rows)


def make_delayed_events(event_count, station_counts, wild_share):
    """Writes the files, and returns the true depths and the readings, whose times are in ms."""
    stations = {f"S{code}": (*scatter(0.4), rng.randint(1, 900)) for code in range(12, 0, -1)}
    delays = {code: rng.gauss(0, 0.15) for code in stations}
    sources = [(*scatter(0.4), rng.uniform(2, 40)) for _ in range(event_count)]
    readings = []
    for event, source in enumerate(sources):
        for code in rng.sample(list(stations), rng.choice(station_counts)):
            for phase, scale in ("P", 1), ("S", 1.73):
                error = rng.choice(["0.03", "0.05", "0.1"])
                seconds = predict(CRUST, phase, source, stations[code]) + scale * delays[code]
                seconds += rng.gauss(0, float(error)) + (5 if rng.random() < wild_share else 0)
                readings.append((event, code, phase, round(1000 * (600 * event + seconds)), error))

    write_tables(CRUST, stations)
    write_readings("readings", readings, defaultdict(int))
    return [source[2] for source in sources], readings


def mixed_up(readings, count):
    """Extra events, copied from some with 24 readings, whose times are all up to 3 s off."""
    sizes = Counter(row[0] for row in readings)
    chosen = [event for event, size in sizes.items() if size == 24][:count]
    shuffler = random.Random(1)
    return [
        (f"mixed{event}", code, phase, ms + shuffler.randint(-3000, 3000), error)
        for event, code, phase, ms, error in readings
        if event in chosen
    ]


def write_readings(name, readings, corrections):
    rows = [
        (event, code, phase, timestamp((ms - corrections[code, phase]) / 1000), error)
        for event, code, phase, ms, error in readings
    ]
    write_csv(name, HEADER, rows)
