# Made-up players' answers.
import json, pathlib, random

luck = random.Random(1)


def any_round():
    steps = [side * size for side in (-1, 1) for size in (10, 20, 30, 45, 60, 75)] * 3
    luck.shuffle(steps)
    feathers = [luck.randrange(360)]
    for step in steps:
        feathers.append((feathers[-1] + step) % 360)
    needles = [(feather + round(luck.gauss(0, 9))) % 360 for feather in feathers]
    return {"feathers": feathers, "needles": needles}


def write_files(folder, names):
    """Gives each name a file of three rounds, and returns their paths."""
    paths = [f"{folder}/{number}.json" for number in range(len(names))]
    for path, name in zip(paths, names):
        answers = {"name": name, "rounds": [any_round() for _ in range(3)]}
        pathlib.Path(path).write_text(json.dumps(answers))
    return paths


def finished_study():
    """A study of one round, as the page saves it."""
    played = any_round()
    saved = {"sequence": {"tilts": played["feathers"]}, "needles": played["needles"]}
    return json.dumps({"finished": [saved]})
