#!/usr/bin/env python3
"""Checks what the built program does when its report can't all be written."""
import os
import resource
import signal
import subprocess
import time

LOST = (101, b"The program couldn't write its standard output.\n")


def audit(name):
    return [os.environ["PROGRAM"], "audit", name]


def write_formula(name, damage, enemy_count):
    with open(name, "w") as file:
        file.write(f"numbers int32\ndamage = {damage}\n")
        file.write("range attack 1..99\nrange defense 0..9\nrange level 1..9\n")
        file.write('enemy "Slime" hp 900 defense 1\n' * enemy_count)


def ending(command, output, **options):
    run = subprocess.run(command, stdout=output, stderr=subprocess.PIPE, timeout=60, **options)
    return run.returncode, run.stderr


def check_full_disk(command):
    with open("/dev/full", "w") as full:
        ended = ending(command, full)
    assert ended == LOST, (command, ended)


def check_little_room(command, code, report):
    for room in [0, 1, 2048, 65_536, len(report) - 1, len(report)]:
        # Python ignores the signal for a file that's too large, and the program inherits that.
        with open("report", "w") as file:
            ended = ending(command, file, restore_signals=False,
                           preexec_fn=lambda: resource.setrlimit(resource.RLIMIT_FSIZE, (room, room)))
        assert ended == (LOST if room < len(report) else (code, b"")), (command, room, ended)
        with open("report", "rb") as file:
            assert file.read() == report[:room], (command, room)


def check_slow_reader(command, code, report):
    reader, writer = os.pipe()
    os.set_blocking(writer, False)
    with subprocess.Popen(command, stdout=writer) as program, open(reader, "rb") as pipe:
        os.close(writer)
        time.sleep(3)
        assert pipe.read() == report and program.wait() == code, command


def check_closed_pipe(command):
    reader, writer = os.pipe()
    os.close(reader)
    assert ending(command, writer) == (-signal.SIGPIPE, b""), command
    assert ending(command, writer, restore_signals=False) == (141, b""), command


# With 200 enemies, the report is more than a pipe or the program's buffer holds.
for enemy_count in [0, 200]:
    for damage, code in [("attack", 0), ("100 - attack", 1)]:
        name = f"exits-{code}-with-{enemy_count}-enemies"
        write_formula(name, damage, enemy_count)
        whole = subprocess.run(audit(name), capture_output=True).stdout
        check_closed_pipe(audit(name))
        check_slow_reader(audit(name), code, whole)
        check_little_room(audit(name), code, whole)
        check_full_disk(audit(name))
