#!/usr/bin/env python3
"""Starts two copies at once on an empty database, with different offsets. Just one may serve."""
from subprocess import PIPE

from built_server import PORT, serves, started

with started(PORT, stderr=PIPE) as usual, started(PORT + 1, stderr=PIPE, UTC_OFFSET_HOURS="-4") as other:
    [refused] = [copy for copy, port in [(usual, PORT), (other, PORT + 1)] if not serves(copy, port)]
    reason = refused.stderr.read()
    assert refused.returncode == 2 and " -3" in reason and " -4" in reason, reason
