#!/usr/bin/env python3
"""Makes each example birth with the built program, listens to its WAV, and reads its cloth.

It knows the two tones, and nothing of how the program places its strokes.
"""
import array, cmath, glob, math, os, re, subprocess, wave
from xml.etree import ElementTree

PER_MS = 48
LOW_HZ, HIGH_HZ = 220.0, 293.66
SVG = "{http://www.w3.org/2000/svg}"


def read_mono(path):
    with wave.open(path) as file:
        assert (file.getnchannels(), file.getsampwidth(), file.getframerate()) == (2, 2, 48000)
        assert os.path.getsize(path) == 44 + 4 * file.getnframes()
        samples = array.array("h", file.readframes(file.getnframes()))
    assert 8000 < max(map(abs, samples)) < 30000, "too quiet, or close to clipping"
    return [left + right for left, right in zip(samples[::2], samples[1::2])]


def find_onsets(sound):
    """Returns the milliseconds at which a stick's click stands out from what came before."""
    for _ in range(4):  # Each difference takes away more of the tones.
        sound = [now - before for before, now in zip([0] + sound, sound)]
    clicks = [sum(map(abs, sound[at:at + PER_MS])) / PER_MS for at in range(0, len(sound), PER_MS)]
    return [ms for ms in range(1, len(clicks)) if clicks[ms] > 200 and clicks[ms] > 2 * clicks[ms - 1]]


def is_high(sound, from_ms):
    window = sound[from_ms * PER_MS:(from_ms + 40) * PER_MS]
    def strength(hz):
        turn = -2j * math.pi * hz / 48000
        return abs(sum(sample * cmath.exp(turn * at) for at, sample in enumerate(window)))
    return strength(HIGH_HZ) > strength(LOW_HZ)


def hear_stroke(sound, onset, pulse):
    tones = is_high(sound, onset + 20), is_high(sound, onset + 3 * pulse // 2)
    return {(True, True): "H", (False, False): "L", (False, True): "/", (True, False): "\\"}[tones]


def find_sayings(sound, onsets, name, pulse):
    # Two clicks a moment apart are one stroke to the ear.
    onsets = [ms for before, ms in zip([-99] + onsets, onsets) if ms - before > 30]
    wanted = [(2 * at * pulse, mark) for at, mark in enumerate(name) if mark != "."]
    runs = [onsets[at:at + len(wanted)] for at in range(len(onsets) - len(wanted) + 1)]
    return [run[0] for run in runs
            if all(abs(ms - run[0] - due) <= 30 for ms, (due, _) in zip(run, wanted))
            and all(hear_stroke(sound, ms, pulse) == mark for ms, (_, mark) in zip(run, wanted))]


def printed_times(path):
    picture = ElementTree.parse(path)
    plates = [picture.find(f".//{SVG}g[@id='{dye}']") for dye in ("indigo", "ochre")]
    captions = [mark.find(SVG + "title").text for plate in plates for mark in plate]
    return sorted(round(1000 * float(caption.split()[-2])) for caption in captions)


births = sorted(glob.glob(os.path.join(os.path.dirname(__file__), "../births/*.birth")))
assert births
for birth in births:
    command = [os.environ["PROGRAM"], birth, "--wav", "night.wav", "--svg", "cloth.svg"]
    report = subprocess.run(command, check=True, capture_output=True, text=True).stdout
    sound = read_mono("night.wav")
    onsets = find_onsets(sound)
    printed = printed_times("cloth.svg")

    assert set(onsets) <= set(printed), f"{birth}: heard but not printed: {set(onsets) - set(printed)}"
    # A click can be covered by the other drum's, if that came in the 10 ms before it.
    unheard = [ms for ms in printed if not any(0 <= ms - onset <= 10 for onset in onsets)]
    assert not unheard, f"{birth}: printed but not heard: {unheard}"

    with open(birth) as file:
        name = re.search(r"^name .*= (.*)", file.read(), re.M)[1].split()
    pulse = int(re.search(r"pulse of (\d+)", report)[1])
    sayings = find_sayings(sound, onsets, name, pulse)
    assert len(sayings) >= 6 and f"is heard {len(sayings)} times" in report, (birth, sayings)
    assert all(0.3 < ms * PER_MS / len(sound) < 0.7 for ms in sayings), (birth, sayings)
