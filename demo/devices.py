"""Plays the devices of demo/farm.json for a minute. Pen A2 is short of oxygen for the first 8 s."""
import http.server
import json
import threading
import time

started = time.monotonic()


class Devices(http.server.BaseHTTPRequestHandler):
    def do_GET(self):
        is_low = self.path == "/probes/A2" and time.monotonic() - started < 8
        self.answer({"mg_per_l": 5.1 if is_low else 8.4, "age_seconds": 0})

    def do_POST(self):
        if not self.rfile.read(int(self.headers["content-length"])):
            return  # The pulse was called off.
        time.sleep(1)
        self.answer({})

    def answer(self, value):
        body = json.dumps(value).encode()
        self.send_response(200)
        self.send_header("content-length", str(len(body)))
        self.end_headers()
        self.wfile.write(body)

    def log_message(self, *_):
        pass


server = http.server.ThreadingHTTPServer(("127.0.0.1", 8470), Devices)
threading.Thread(target=server.serve_forever, daemon=True).start()
time.sleep(60)
