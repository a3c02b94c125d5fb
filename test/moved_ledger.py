#!/usr/bin/env python3
"""Moves the ledger of the built program, $PROGRAM, in ways that the simulated scenes don't.

The only pen is held, and no device answers.
"""
import json
import os
import shutil
import subprocess
import time

URL = f"http://127.0.0.1:{os.environ['PORT']}"
PEN = {
    "name": "A1", "probe_url": f"{URL}/A1", "meal_times": ["00:00"],
    "pulse_grams": 100, "daily_ration_grams": 500,
    "min_oxygen_mg_per_l": 6.5, "max_reading_age_seconds": 60,
}
FARM = {
    "time_zone": "UTC", "pulse_timeout_seconds": 1,
    "blowers": [{"name": "north", "url": f"{URL}/north", "pens": [PEN]}],
}


def check_run(move, is_ledger_lost):
    """Starts a run in a folder of its own, calls `move` beside that, and stops the run."""
    os.makedirs(f"{move.__name__}/farm/data")
    os.chdir(move.__name__)
    open("farm/data/a1.hold", "w").close()
    with open("farm/farm.json", "w") as file:
        json.dump(FARM, file)

    command = [os.environ["PROGRAM"], "farm.json", "--ledger", "data"]
    with open("log", "w") as log:
        process = subprocess.Popen(command, cwd="farm", stdout=subprocess.PIPE, stderr=log, text=True)
    try:
        deadline = time.monotonic() + 60
        while '"A1": held' not in open("log").read():
            assert process.poll() is None and time.monotonic() < deadline, open("log").read()
            time.sleep(0.02)
        move()
        process.terminate()
        report = process.communicate(timeout=60)[0]
    finally:
        process.kill()

    today = "an unknown amount" if is_ledger_lost else "0 g of 500 g"
    assert report.startswith(f"A1: 0 g in this run, {today} on ") and report.endswith(", held\n"), report
    assert process.returncode == (1 if is_ledger_lost else 0), process.returncode
    assert "released" not in open("log").read(), open("log").read()
    os.chdir("..")


def move_back_and_forth():
    end = time.monotonic() + 5
    while time.monotonic() < end:
        os.rename("farm/data", "farm/old")
        os.rename("farm/old", "farm/data")


def leave_a_link():
    os.rename("farm/data", "farm/old")
    os.symlink("old", "farm/data")


def delete_and_make_again():
    # A disk may give the new folder the old one's number.
    os.rename("farm/data", "farm/old")
    shutil.rmtree("farm/old")
    os.mkdir("farm/data")


def replace_the_working_folder():
    os.rename("farm", "old")
    shutil.copytree("old", "farm")


check_run(move_back_and_forth, is_ledger_lost=False)
check_run(leave_a_link, is_ledger_lost=False)
check_run(delete_and_make_again, is_ledger_lost=True)
check_run(replace_the_working_folder, is_ledger_lost=True)
