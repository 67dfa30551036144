#!/usr/bin/env python3
"""Checks that the built program, $PROGRAM, never exits with 0 when its report is lost."""
import os
import signal
import subprocess


def run(stdout):
    result = subprocess.run(
        [os.environ["PROGRAM"], "--threshold", "0.05"],
        input="job,location,group,pay\nCook,Rio,F,1\nCook,Rio,M,2\n",
        stdout=stdout,
        stderr=subprocess.PIPE,
        text=True,
    )
    return result.returncode, result.stderr


def check_a_full_disk():
    with open("/dev/full", "w") as full:
        message = 'paygap: the report is incomplete: "standard output": the disk is full\n'
        assert run(full) == (3, message)


def check_a_closed_pipe():
    read_end, write_end = os.pipe()
    os.close(read_end)
    assert run(write_end) == (-signal.SIGPIPE, "")  # A shell shows this as 141.


check_a_full_disk()
check_a_closed_pipe()
