#!/usr/bin/env python3
"""Starts two copies at once on an empty database, with different offsets. Just one may serve."""
import os
import subprocess
import time
import urllib.request


def start(port, **settings):
    environment = {**os.environ, "ADMIN_TOKEN": "an admin's token for this script", "PORT": str(port), **settings}
    return subprocess.Popen([os.environ["PROGRAM"]], env=environment, stderr=subprocess.PIPE, text=True)


def serves(copy, port):
    for _ in range(600):
        if copy.poll() is not None:
            return False
        try:
            return urllib.request.urlopen(f"http://127.0.0.1:{port}/healthz").status == 200
        except OSError:
            time.sleep(0.1)
    raise SystemExit("a copy neither served nor stopped")


first_port = int(os.environ["PORT"])
copies = {first_port: start(first_port), first_port + 1: start(first_port + 1, UTC_OFFSET_HOURS="-4")}
try:
    [refused] = [copy for port, copy in copies.items() if not serves(copy, port)]
    reason = refused.stderr.read()
    assert refused.returncode == 2 and " -3" in reason and " -4" in reason, reason
finally:
    for copy in copies.values():
        copy.terminate()
        copy.wait()
