# Made-up players' answers.
import json, pathlib, random, tempfile

luck = random.Random(1)
folder = tempfile.TemporaryDirectory()


def any_round():
    steps = [side * size for side in (-1, 1) for size in (10, 20, 30, 45, 60, 75)] * 3
    luck.shuffle(steps)
    feathers = [luck.randrange(360)]
    for step in steps:
        feathers.append((feathers[-1] + step) % 360)
    needles = [(feather + round(luck.gauss(0, 9))) % 360 for feather in feathers]
    return {"feathers": feathers, "needles": needles}


def write_file(file_name, text):
    path = pathlib.Path(folder.name, file_name)
    path.write_text(text)
    return str(path)


def write_players(names):
    """Gives each name a file of three rounds, and returns their paths."""
    players = [{"name": name, "rounds": [any_round() for _ in range(3)]} for name in names]
    return [write_file(f"{at}.json", json.dumps(player)) for at, player in enumerate(players)]


def finished_study():
    """A study of one round, as the page saves it."""
    played = any_round()
    saved = {"sequence": {"tilts": played["feathers"]}, "needles": played["needles"]}
    return json.dumps({"finished": [saved]})
