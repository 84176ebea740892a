#!/usr/bin/env python3
"""Makes each example birth with the built program, listens to its WAV, and reads its cloth.

It knows the two tones and how each drum knocks, and nothing of how the program places its strokes.
"""
import array, cmath, collections, glob, math, os, re, subprocess, wave
from xml.etree import ElementTree

PER_MS = 48
LOW_HZ, HIGH_HZ = 220.0, 293.66
SVG = "{http://www.w3.org/2000/svg}"
TONES = {(True, True): "H", (False, False): "L", (False, True): "/", (True, False): "\\"}
SYMBOLS = {"high": "H", "low": "L", "rise": "/", "fall": "\\"}
KNOCKS = {"indigo": 0.5, "ochre": 2}  # The skin sounds an octave below the tone, and the log one above.

# The drummers praise in alternate rounds, so that every kind of stroke can be heard by itself.
TAKING_TURNS = r"""
river 300
name Ni = H L / L H
praise every = \ / L H . \ . / . L . H
praise hush = .
indigo every hush
ochre hush every
"""

Mark = collections.namedtuple("Mark", "ms drum symbol is_praise")


def read_mono(path, drums):
    with wave.open(path) as file:
        assert (file.getnchannels(), file.getsampwidth(), file.getframerate()) == (2, 2, 48000)
        assert os.path.getsize(path) == 44 + 4 * file.getnframes()
        samples = array.array("h", file.readframes(file.getnframes()))
    assert 4000 * drums < max(map(abs, samples)) < 30000, "too quiet, or close to clipping"
    return [left + right for left, right in zip(samples[::2], samples[1::2])]


def find_onsets(sound):
    """Returns the milliseconds at which a stick's click stands out from what came before."""
    for _ in range(4):  # Each difference takes away more of the tones.
        sound = [now - before for before, now in zip([0] + sound, sound)]
    clicks = [sum(map(abs, sound[at:at + PER_MS])) / PER_MS for at in range(0, len(sound), PER_MS)]
    return [ms for ms in range(1, len(clicks)) if clicks[ms] > 200 and clicks[ms] > 2 * clicks[ms - 1]]


def strength(sound, from_ms, hz):
    window = sound[from_ms * PER_MS:(from_ms + 40) * PER_MS]
    turn = -2j * math.pi * hz / 48000
    return abs(sum(sample * cmath.exp(turn * at) for at, sample in enumerate(window)))


def is_high(sound, from_ms, ratio=1):
    return strength(sound, from_ms, ratio * HIGH_HZ) > strength(sound, from_ms, ratio * LOW_HZ)


def hear_stroke(sound, onset, pulse):
    return TONES[is_high(sound, onset + 20), is_high(sound, onset + 3 * pulse // 2)]


def hear_damped_stroke(sound, onset, pulse, drum):
    """It hardly rings, so this goes by the pitch of its knock."""
    return TONES[is_high(sound, onset, KNOCKS[drum]), is_high(sound, onset + pulse // 2, KNOCKS[drum])]


def hear_drum(sound, onset):
    """A ring has the upper octave too, so a knock is the skin's unless that is far the stronger."""
    skin, log = (max(strength(sound, onset, KNOCKS[drum] * hz) for hz in (LOW_HZ, HIGH_HZ))
                 for drum in ("indigo", "ochre"))
    return "indigo" if 2 * skin > log else "ochre"


def check_strokes(sound, marks, pulse):
    """Hears the drum and the stroke of each mark that the other drum doesn't cover, and returns those."""
    def is_open(mark):
        return sum(other.drum == mark.drum and abs(other.ms - mark.ms) < 1.5 * pulse for other in marks) == 1

    checked = []
    for mark in marks:
        if any(other.drum != mark.drum and -3 * pulse < other.ms - mark.ms < 2 * pulse for other in marks):
            continue
        drum = hear_drum(sound, mark.ms)
        if is_open(mark):
            symbol = hear_stroke(sound, mark.ms, pulse)
        else:
            symbol = hear_damped_stroke(sound, mark.ms, pulse, drum)
        assert (drum, symbol) == (mark.drum, mark.symbol), f"heard {drum} {symbol} for {mark}"
        checked.append((mark, is_open(mark)))
    return checked


def find_sayings(sound, onsets, name, pulse):
    # Two clicks a moment apart are one stroke to the ear.
    onsets = [ms for before, ms in zip([-99] + onsets, onsets) if ms - before > 30]
    wanted = [(2 * at * pulse, mark) for at, mark in enumerate(name) if mark != "."]
    runs = [onsets[at:at + len(wanted)] for at in range(len(onsets) - len(wanted) + 1)]
    return [run[0] for run in runs
            if all(abs(ms - run[0] - due) <= 30 for ms, (due, _) in zip(run, wanted))
            and all(hear_stroke(sound, ms, pulse) == mark for ms, (_, mark) in zip(run, wanted))]


def read_marks(path):
    picture = ElementTree.parse(path)
    marks = []
    for dye in ("indigo", "ochre"):
        for mark in picture.find(f".//{SVG}g[@id='{dye}']"):
            _, stroke, _, seconds, _ = mark.find(SVG + "title").text.split()
            is_praise = mark.get("href").startswith("#leaf")
            marks.append(Mark(round(1000 * float(seconds)), dye, SYMBOLS[stroke], is_praise))
    return sorted(marks)


def listen(birth, options=""):
    """Checks that the cloth has just the strokes that are in the sound, and finds the name among them."""
    command = [os.environ["PROGRAM"], birth, "--wav", "night.wav", "--svg", "cloth.svg", *options.split()]
    report = subprocess.run(command, check=True, capture_output=True, text=True).stdout
    sound = read_mono("night.wav", drums=1 if "--only" in options else 2)
    onsets = find_onsets(sound)
    marks = read_marks("cloth.svg")
    printed = [mark.ms for mark in marks]

    assert set(onsets) <= set(printed), f"{birth}: heard but not printed: {set(onsets) - set(printed)}"
    # A click can be covered by the other drum's, if that came in the 10 ms before it.
    unheard = [ms for ms in printed if not any(0 <= ms - onset <= 10 for onset in onsets)]
    assert not unheard, f"{birth}: printed but not heard: {unheard}"

    with open(birth) as file:
        name = re.search(r"^name .*= (.*)", file.read(), re.M)[1].split()
    pulse = int(re.search(r"pulse of (\d+)", report)[1])
    return report, sound, marks, pulse, find_sayings(sound, onsets, name, pulse)


births = sorted(glob.glob(os.path.join(os.path.dirname(__file__), "../births/*.birth")))
assert births
with open("turns.birth", "w") as file:
    file.write(TAKING_TURNS)

for birth in births + ["turns.birth"]:
    report, sound, marks, pulse, sayings = listen(birth)
    assert len(sayings) >= 6 and f"is heard {len(sayings)} times" in report, (birth, sayings)
    assert all(0.3 < ms * PER_MS / len(sound) < 0.7 for ms in sayings), (birth, sayings)

    checked = check_strokes(sound, marks, pulse)
    praise_kinds = {(mark.drum, mark.symbol, is_open) for mark, is_open in checked if mark.is_praise}
    assert len(praise_kinds) >= (16 if birth == "turns.birth" else 4), (birth, praise_kinds)

for options, times_said, drums in [
    ("--at 38", 24, {"indigo", "ochre"}),
    ("--from 30 --to 0", 0, {"indigo", "ochre"}),
    ("--at 50 --only ochre", 0, {"ochre"}),
]:
    _, sound, marks, pulse, sayings = listen(os.path.join(os.path.dirname(births[0]), "harvest.birth"), options)
    assert len(sayings) == times_said and {mark.drum for mark in marks} == drums, (options, sayings)
    check_strokes(sound, marks, pulse)

# The drummers don't take turns here, and indigo has more of the name than ochre.
SHARE = "ochre indigo indigo indigo ochre".split()
with open("shared.birth", "w") as file:
    file.write(f"{TAKING_TURNS}share {' '.join(SHARE)}\n")

for options, times_said, drums in [
    ("--at 50", 24, {"indigo", "ochre"}),
    ("--from 80 --to 20 --only indigo", 0, {"indigo"}),
]:
    _, sound, marks, pulse, sayings = listen("shared.birth", options)
    assert len(sayings) == times_said, (options, sayings)
    chosen = [(drum, symbol) for drum, symbol in zip(SHARE, "HL/LH") if drum in drums]
    assert [(mark.drum, mark.symbol) for mark in marks if not mark.is_praise] == 24 * chosen, options

    checked = check_strokes(sound, marks, pulse)
    assert len(drums) == 2 or len(checked) == len(marks), options  # Nothing covers a lone drum.
