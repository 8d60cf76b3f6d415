#!/usr/bin/env python3
"""A run of many stages ends within two seconds of its last row, which is the one for 100 K."""
import os
import subprocess


def check(options):
    command = [os.environ["PROGRAM"], *options.split()]
    with subprocess.Popen(command, stdout=subprocess.PIPE, encoding="utf-8") as run:
        try:
            assert any(line.split()[:1] == ["100"] for line in run.stdout)
            assert run.wait(timeout=2) == 0
        finally:
            run.kill()
        assert "This schedule shows no clear point of separation." in run.stdout.read()


check("--fraction 0.0001 --sweeps 1 --schedule 500:100:0.01")

# A lone atom of B reads the same at every stage.
check("--size 3 --fraction 0.04 --sweeps 1 --schedule 1000:100:0.01")
