# Builds the JSON that the scripts give to the program.
import os

EXAMPLE_LIMITS = os.path.join(os.path.dirname(__file__), "..", "examples", "limits.json")


def tire(tread, diameter, is_retread=False, groove_count=4, ratings_kg=(3550, 3250)):
    """Makes a tire with no repairs. It gets its serial number from `numbered`."""
    single_rating_kg, dual_rating_kg = ratings_kg
    return {
        "grooves_mm": [round(tread, 2)] * groove_count,
        "diameter_mm": round(diameter, 2),
        "repairs": [],
        "is_retread": is_retread,
        "single_rating_kg": single_rating_kg,
        "dual_rating_kg": dual_rating_kg,
    }


def exact_tire(tread, diameter):
    """Makes a tire with one groove, and a dual rating of just the load that `axle` puts on it."""
    return tire(round(tread, 1), round(diameter, 1), groove_count=1, ratings_kg=(3500, 3000))


def numbered(tires, prefix):
    """Gives each tire a serial number, and leaves an empty position as it is."""
    return [each and {**each, "serial": f"{prefix}{n}"} for n, each in enumerate(tires)]


def axle(role, tires, min_diameter, max_diameter):
    """Makes an axle that puts 3,000 kg on each of its two or four tires."""
    return {
        "role": role,
        "wheels": "dual" if len(tires) == 4 else "single",
        "load_kg": 3000 * len(tires),
        "diameter_mm": {"min": min_diameter, "max": max_diameter},
        "tires": tires,
    }
