"""A pretend service with known leaks planted in it.

`python3 leaky_service.py FOLDER [HOURS [FRAMES]]` saves a snapshot of it for each simulated hour.
A comment marks each line that the tests look for.
"""
import os
import random
import sys
import tracemalloc

sessions, audit_log, thumbnails, recent_pages, export = {}, [], {}, [None] * 50, []
rng = random.Random(1)


def open_session():
    sessions[len(sessions)] = bytearray(200)  # fast leak


def audit():
    audit_log.append(bytearray(500))  # slow leak


def load_thumbnail():
    if len(thumbnails) < 400:
        thumbnails[len(thumbnails)] = bytearray(20_000)  # cache that fills


def render_page(request):
    recent_pages[request % 50] = bytearray(rng.randrange(10_000, 30_000))  # cache that churns


def run_export():
    export.append(bytearray(30_000_000))  # spike


def handle(request):
    open_session()
    load_thumbnail()
    render_page(request)
    if request % 100 == 0:
        audit()


def serve(hour):
    export.clear()
    for request in range(100):
        handle(request)
    if hour == 7:
        run_export()


def main(folder, hours=12, frames=25):
    os.makedirs(folder)
    tracemalloc.start(int(frames))
    for hour in range(1, int(hours) + 1):
        serve(hour)
        tracemalloc.take_snapshot().dump(os.path.join(folder, f"hour-{hour}.snap"))


if __name__ == "__main__":
    main(*sys.argv[1:])
