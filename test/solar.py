"""Makes realistic tables from the sun's position. They're for tests, and aren't approved times."""
import math

KINDS = ["imsak", "subuh", "terbit", "dhuha", "dzuhur", "ashar", "maghrib", "isya"]


def times(latitude, longitude, date):
    """Returns a day's times in minutes, on the clock of the Indonesian zone for that longitude."""
    year_angle = 2 * math.pi * (date.timetuple().tm_yday - 81) / 365
    declination = math.radians(23.44) * math.sin(year_angle)
    equation_of_time = (
        9.87 * math.sin(2 * year_angle) - 7.53 * math.cos(year_angle) - 1.5 * math.sin(year_angle)
    )
    zone = 7 if longitude < 114.5 else 8 if longitude < 126 else 9
    noon = 720 + 60 * zone - 4 * longitude - equation_of_time
    place = math.radians(latitude)

    def from_noon(altitude):
        above = math.sin(math.radians(altitude)) - math.sin(place) * math.sin(declination)
        return 4 * math.degrees(math.acos(above / (math.cos(place) * math.cos(declination))))

    ashar_altitude = math.degrees(math.atan(1 / (1 + math.tan(abs(place - declination)))))
    subuh = math.ceil(noon - from_noon(-20)) + 2
    return [
        subuh - 10,
        subuh,
        math.floor(noon - from_noon(-1)) - 2,
        math.ceil(noon - from_noon(4.5)) + 2,
        math.ceil(noon) + 3,
        math.ceil(noon + from_noon(ashar_altitude)) + 2,
        math.ceil(noon + from_noon(-1)) + 2,
        math.ceil(noon + from_noon(-18)) + 2,
    ]


def clock(minute):
    return f"{minute // 60:02}:{minute % 60:02}"


def to_csv(rows):
    """Takes a dictionary from (town, date) to that day's times."""
    lines = [["town", "date", *KINDS]]
    lines += [[town, str(date), *map(clock, day)] for (town, date), day in rows.items()]
    return "".join(",".join(line) + "\n" for line in lines)
