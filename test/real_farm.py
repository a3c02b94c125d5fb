#!/usr/bin/env python3
"""Runs the built program, $PROGRAM, on a large farm, with real sockets, files and signals.

Each scene carries on from the ledger that the one before it left.
"""
import collections
import concurrent.futures
import datetime
import http.server
import json
import os
import subprocess
import threading
import time

BLOWERS, PENS_EACH, RATION = 20, 10, 1200
PENS = [f"b{blower}-p{pen}" for blower in range(BLOWERS) for pen in range(PENS_EACH)]
LOW_PEN = PENS[1]
FED_PENS = [pen for pen in PENS if pen != LOW_PEN]
URL = f"http://127.0.0.1:{os.environ['PORT']}"
COMMAND = [os.environ["PROGRAM"], "farm.json", "--ledger", "ledger"]

lock = threading.Lock()
received = collections.Counter()
busy = set()
overlaps = []


class Devices(http.server.BaseHTTPRequestHandler):
    def do_GET(self):
        self.answer({"mg_per_l": 4.0 if self.path == f"/{LOW_PEN}" else 8.5, "age_seconds": 0})

    def do_POST(self):
        body = self.rfile.read(int(self.headers["content-length"]))
        if not body:
            return  # The pulse was called off.
        pulse = json.loads(body)
        with lock:
            if self.path in busy:
                overlaps.append(self.path)
            busy.add(self.path)
            received[pulse["pen"]] += pulse["grams"]
        time.sleep(0.05)
        with lock:
            busy.discard(self.path)
        self.answer({})

    def answer(self, value):
        body = json.dumps(value).encode()
        try:
            self.send_response(200)
            self.send_header("content-length", str(len(body)))
            self.end_headers()
            self.wfile.write(body)
        except ConnectionError:
            pass  # The program was killed.

    def log_message(self, *_):
        pass


class Server(http.server.ThreadingHTTPServer):
    request_queue_size = 1024


def write_farm(spell=str, ration=RATION):
    def pen(name):
        return {
            "name": spell(name), "probe_url": f"{URL}/{name}", "meal_times": ["00:00"],
            "pulse_grams": 500, "daily_ration_grams": ration,
            "min_oxygen_mg_per_l": 6.5, "max_reading_age_seconds": 60,
        }

    farm = {
        # It's about noon in this zone, so the day can't end during the test.
        "time_zone": f"Etc/GMT{time.gmtime().tm_hour - 12:+d}",
        "meal_window_seconds": 86400,
        "pulse_timeout_seconds": 3,
        "blowers": [
            {"name": f"b{i}", "url": f"{URL}/b{i}",
             "pens": [pen(name) for name in PENS[i * PENS_EACH:(i + 1) * PENS_EACH]]}
            for i in range(BLOWERS)
        ],
    }
    with open("farm.json", "w") as file:
        json.dump(farm, file)


def saved(pen):
    names = [name for name in os.listdir("ledger") if name.endswith(f".{pen}.json")]
    if not names:
        return {"fed_grams": 0, "confirmed_grams": 0}
    with open(f"ledger/{names[0]}") as file:
        return json.load(file)


def run_until(is_done, stop):
    with open("log", "a") as log:
        process = subprocess.Popen(COMMAND, stdout=subprocess.PIPE, stderr=log, text=True)
    try:
        deadline = time.monotonic() + 120
        while not is_done():
            assert process.poll() is None and time.monotonic() < deadline, open("log").read()[-2000:]
            time.sleep(0.02)
        stop(process)
        return process.communicate(timeout=60)[0], process.returncode
    finally:
        process.kill()


def give(*options):
    result = subprocess.run([*COMMAND, *options], capture_output=True, text=True, timeout=60)
    assert result.returncode == 0, result
    return result.stdout


def lines_by_pen(output):
    return dict(line.split(": ") for line in output.splitlines())


def status():
    return lines_by_pen(give("--status"))


def leading_grams(line):
    return int(line.split()[0])


def kill_a_run_in_the_middle_of_a_meal():
    write_farm()
    run_until(lambda: len(received) > len(PENS) // 2, subprocess.Popen.kill)


def check_that_a_restart_finishes_the_meal():
    report, code = run_until(
        lambda: all(saved(pen)["fed_grams"] == RATION for pen in FED_PENS), subprocess.Popen.terminate
    )

    assert code == 0 and not overlaps, (code, overlaps)
    lines = lines_by_pen(report)
    assert list(lines) == PENS
    assert received[LOW_PEN] == 0 and f", 0 g of {RATION} g on" in lines[LOW_PEN]
    for pen in FED_PENS:
        tally = saved(pen)
        assert tally["confirmed_grams"] <= received[pen] <= tally["fed_grams"] <= RATION, pen
        assert f", {tally['fed_grams']} g of {RATION} g" in lines[pen], lines[pen]

    # The kill can leave one pulse of each blower in doubt, and the signal can hold back one more.
    assert sum(saved(pen)["confirmed_grams"] < RATION for pen in FED_PENS) <= 2 * BLOWERS


def check_names_in_capitals_with_years_of_files():
    for days_ago in range(2, 2 * 365):
        date = datetime.date.today() - datetime.timedelta(days_ago)
        for pen in PENS:
            open(f"ledger/{date}.{pen}.json", "w").close()

    write_farm(str.upper)
    end = time.monotonic() + 8  # The blowers are left alone for the first 3 s.
    report, code = run_until(lambda: time.monotonic() > end, subprocess.Popen.terminate)

    lines = lines_by_pen(report)
    assert code == 0 and list(lines) == [pen.upper() for pen in PENS], code
    for pen in FED_PENS:
        assert received[pen] + received[pen.upper()] <= RATION, pen
        assert f", {RATION} g of {RATION} g" in lines[pen.upper()], lines[pen.upper()]


def hold_once_fed_again(pen):
    """Waits until the pen has had more than RATION. Returns its count when its hold had succeeded."""
    deadline = time.monotonic() + 60
    while received[pen] <= RATION:
        assert time.monotonic() < deadline
        time.sleep(0.01)
    assert give("--hold", pen.upper()) == f"{pen}: held\n"
    return leading_grams(status()[pen])


def hand_feed_shown(jobs):
    return sorted(int(job.result().split(" g by hand")[0].split()[-1].lstrip("(")) for job in jobs)


def check_many_commands_while_a_run_starts_and_feeds():
    ration, repeats, grams_back = 5 * RATION, 24, 300
    held_pen, hand_pen, mistaken_pen = PENS[0], PENS[2], PENS[3]
    write_farm(ration=ration)

    # This pen gets no pulse until some of its entry has been taken back.
    give("--hand-fed", mistaken_pen, "--grams", str(200 + grams_back * repeats))

    def is_done():
        if not all(job.done() for job in [hold, *entries, *take_backs]):
            return False
        lines = status()
        return all(leading_grams(lines[pen]) >= ration for pen in FED_PENS if pen != held_pen)

    with concurrent.futures.ThreadPoolExecutor(9) as pool:
        hold = pool.submit(hold_once_fed_again, held_pen)
        entries = [pool.submit(give, "--hand-fed", hand_pen, "--grams", "7") for _ in range(repeats)]
        take_backs = [
            pool.submit(give, "--take-back", mistaken_pen, "--grams", str(grams_back))
            for _ in range(repeats)
        ]
        report, code = run_until(is_done, subprocess.Popen.terminate)

    # Each entry or take-back saw all of those before it.
    by_hand = hand_feed_shown(entries)
    assert by_hand == [7 * count for count in range(1, repeats + 1)], by_hand
    by_hand = hand_feed_shown(take_backs)
    assert by_hand == [200 + grams_back * count for count in range(repeats)], by_hand

    lines = lines_by_pen(report)
    assert code == 0 and not overlaps and list(status()) == PENS, (code, overlaps)
    assert f"{7 * repeats} g by hand) on" in lines[hand_pen], lines[hand_pen]
    corrected = lines[mistaken_pen]
    assert f", {ration} g of" in corrected and "200 g by hand) on" in corrected, corrected
    assert lines[held_pen].endswith(", held") and received[held_pen] <= hold.result(), lines[held_pen]
    for pen in FED_PENS:
        assert received[pen] + received[pen.upper()] <= ration, pen


server = Server(("127.0.0.1", int(os.environ["PORT"])), Devices)
threading.Thread(target=server.serve_forever, daemon=True).start()
os.mkdir("ledger")

kill_a_run_in_the_middle_of_a_meal()
check_that_a_restart_finishes_the_meal()
check_names_in_capitals_with_years_of_files()
check_many_commands_while_a_run_starts_and_feeds()
