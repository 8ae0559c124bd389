"""What the scripts share: running the built program, and looking at what it leaves."""
import filecmp
import os
import random
import shutil
import signal
import subprocess
import sys
import time

PROGRAM = os.environ["PROGRAM"]


def command(*arguments):
    return [PROGRAM, *(str(word) if isinstance(word, int) else word for word in arguments)]


def run(*arguments, under=()):
    """Returns what the program printed. It has to succeed."""
    return subprocess.check_output([*under, *command(*arguments)], text=True)


def attempt(*arguments, under=(), folder=None):
    """Returns the ended process, whether or not it succeeded."""
    return subprocess.run([*under, *command(*arguments)], cwd=folder, capture_output=True)


def table(*arguments):
    """Returns the rows that the program printed, with None for an empty field."""
    lines = run(*arguments).splitlines()[1:]
    return [tuple(int(field) if field else None for field in line.split(",")) for line in lines]


def search(sweep, first_mhz, last_mhz):
    return f"--sweep {sweep} --first-mhz {first_mhz} --last-mhz {last_mhz}".split()


def read(path, start=0, end=None):
    with open(path, "rb") as file:
        file.seek(start)
        return file.read(-1 if end is None else end - start)


def size_of(path):
    return os.path.getsize(path) if os.path.exists(path) else 0


def are_same(one, other):
    return filecmp.cmp(one, other, shallow=False)


def file_system(folder):
    return subprocess.check_output(["stat", "-f", "-c", "%T", folder], text=True).strip()


def has_strace():
    return bool(shutil.which("strace")) and subprocess.call(["strace", "-o", "calls", "true"]) == 0


def skip_script(reason):
    with open(os.environ["SKIP_FILE"], "w") as file:
        file.write(reason)
    sys.exit()


def start_reducing(raw, reduced, *options, until_size):
    """Returns the process once its reduced file is this large, or it has ended."""
    words = command("reduce", raw, reduced, *options)
    process = subprocess.Popen(words, stdout=subprocess.DEVNULL, stderr=subprocess.PIPE)
    while process.poll() is None and size_of(reduced) < until_size:
        time.sleep(0.0002)
    return process


def reduce_with_kills(raw, reduced, *options, final_size, parts, longest_delay=0.002, check=None):
    """Kills a reduction as it starts, and as it reaches each part of its file. Then finishes it.

    Each kill comes after a drawn delay, in seconds, and is followed by a call of `check`.
    """
    chance, kills = random.Random(1), 0
    for size in [0] + [max(final_size * part // parts, 1) for part in range(parts)]:
        process = start_reducing(raw, reduced, *options, until_size=size)
        time.sleep(chance.uniform(0, longest_delay))
        process.kill()
        assert process.wait() in (0, -signal.SIGKILL)
        kills += process.returncode != 0 and size > 0
        if check:
            check()

    assert kills > 0
    run("reduce", raw, reduced, *options)
