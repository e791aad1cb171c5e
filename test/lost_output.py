#!/usr/bin/env python3
"""Checks what the built program does when its report can't all be written."""
import os
import subprocess

LOST = (101, b"The program couldn't write its standard output.\n")


def audit(name):
    return [os.environ["PROGRAM"], "audit", name]


def write_formula(name, damage):
    with open(name, "w") as file:
        file.write(f"numbers int32\ndamage = {damage}\n")
        file.write("range attack 1..99\nrange defense 0..9\nrange level 1..9\n")
        file.write('enemy "Slime" hp 900 defense 1\n' * 200)  # The report is more than a pipe holds.


def ending(command, output, **options):
    run = subprocess.run(command, stdout=output, stderr=subprocess.PIPE, timeout=60, **options)
    return run.returncode, run.stderr


def check_full_disk(command):
    with open("/dev/full", "w") as full:
        ended = ending(command, full)
    assert ended == LOST, (command, ended)


def check_closed_pipe(command):
    reader, writer = os.pipe()
    os.close(reader)
    ended = ending(["sh", "-c", '"$@"; exit $?', "sh", *command], writer)
    assert ended == (141, b""), (command, ended)


write_formula("passes", "attack")
write_formula("fails", "100 - attack")
for name in ["passes", "fails"]:
    check_closed_pipe(audit(name))
    check_full_disk(audit(name))
