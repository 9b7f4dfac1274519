# What the scripts share. It has no #! line, so it isn't run as a script itself.
import datetime
import json
import os
import subprocess


# The time that's this far into 2027-01-05, as a log and the program write it.
def stamp(minute, second=0):
    at = datetime.datetime(2027, 1, 5) + datetime.timedelta(minutes=minute, seconds=second)
    return at.isoformat() + "Z"


# Returns the built program's JSON. It reads the lines if they're given, and otherwise fleet.log.
def ask(*arguments, lines=None):
    command = [os.environ["PROGRAM"], *arguments, "--json"]
    if lines is None:
        command.append("fleet.log")
    log = "".join(lines or []).encode()
    done = subprocess.run(command, input=log, check=True, stdout=subprocess.PIPE, timeout=50)
    return json.loads(done.stdout)


def expect(got, wanted, case="the program"):
    assert got == wanted, f"{case} gave {got}, but {wanted} was expected"
