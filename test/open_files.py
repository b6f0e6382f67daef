#!/usr/bin/env python3
"""Tests that the relay's own shortage of open files isn't held against an implementation."""
import resource

from harness import EXAMPLE, install_peers, run, write

install_peers()


def run_under(limit, arguments, code):
    return run(arguments, code, preexec_fn=lambda: resource.setrlimit(resource.RLIMIT_NOFILE, (limit, limit)))


scenarios = "-s empty-close -s half-close -s data-with-fin"
run_under(128, f"--timeout 60s --jobs 16 {scenarios} one='{EXAMPLE}' two='{EXAMPLE}'", 0)

# Under any limit that has room for one run, each of 72 runs starts and has its transcript saved.
write("slow.sh", "sleep 0.05; exit 7")
for limit in [48, 61, 100, 128, 256, 777]:
    result = run_under(limit, "--no-probe --timeout 60s --jobs 1000 x='sh slow.sh' y='sh slow.sh' z='sh slow.sh'", 1)
    count = result.stdout.count("exited with code 7")
    assert count == 72, f"under a limit of {limit}, only {count} runs started"
