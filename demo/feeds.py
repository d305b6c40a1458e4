"""Serves invented tracks for the storm AL09, for a minute: python3 demo/feeds.py

Some models finish a moment after it starts, one never does, one publishes nonsense and one hangs.
"""
import json
import math
import random
import threading
import time
from datetime import datetime, timedelta
from http.server import BaseHTTPRequestHandler, ThreadingHTTPServer

OBSERVED_AT = datetime(2027, 9, 14, 12)
OBSERVED = (24.5, -71.2)

# For each model: degrees that it turns right each day, its speed in km/h, and its last hour.
MODELS = {
    "ATLAS": (-3, 17, 132),
    "ATLAS-ENS": (-1, 16, 132),
    "ATLAS-HR": (-5, 18, 72),
    "BOREAS": (22, 17, 132),
    "CIRRUS": (26, 19, 132),
    "DRIFT": (2, 15, 108),
    "EDDY": (10, 17, 132),
}


def run_file(model, age, turn, speed, last_hour):
    """Returns a run that started `age` hours ago. The older it is, the more it misses the storm."""
    lat, lon = OBSERVED[0] - 0.04 * age, OBSERVED[1] + 0.19 * age
    points = []
    for hour in range(0, last_hour + 1, 6):
        points.append({"hour": hour, "lat": round(lat, 2), "lon": round(lon, 2)})
        heading = math.radians(300 + turn * (hour - age) / 24)
        step = speed * 6 / 111.2
        lon += step * math.sin(heading) / math.cos(math.radians(lat))
        lat += step * math.cos(heading)
    start = OBSERVED_AT - timedelta(hours=age)
    return {"model": model, "storm": "AL09", "start": f"{start:%Y-%m-%dT%H:%M:%SZ}", "points": points}


def serve(port, answer):
    """Starts a server that replies with `answer(model, age)`, which is a run, a status, or None for 404."""

    class Handler(BaseHTTPRequestHandler):
        def do_GET(self):
            _, model, _, name = self.path.split("/")
            age = (OBSERVED_AT - datetime.strptime(name, "%Y%m%d%H.json")) // timedelta(hours=1)
            run = answer(model, age)
            body = json.dumps(run).encode()
            try:
                self.send_response(200 if isinstance(run, dict) else run or 404)
                self.send_header("Content-Length", str(len(body)))
                self.end_headers()
                self.wfile.write(body)
            except ConnectionError:
                pass  # The command no longer wants this run.

        def log_message(self, *_):
            pass

    class Server(ThreadingHTTPServer):
        request_queue_size = 4096

    server = Server(("127.0.0.1", port), Handler)
    threading.Thread(target=server.serve_forever, daemon=True).start()


def demo_answers():
    finishes = {model: time.monotonic() + random.uniform(0, 2) for model in MODELS}
    finishes["BOREAS"] = math.inf

    def answer(model, age):
        if model == "EDDY":
            time.sleep(60)
        if age == 0 and time.monotonic() < finishes[model]:
            return None
        run = run_file(model, age, *MODELS[model])
        if model == "DRIFT" and age == 0:
            run["points"][4]["lat"] *= -1
        return run

    return answer


if __name__ == "__main__":
    serve(8099, demo_answers())
    time.sleep(60)
