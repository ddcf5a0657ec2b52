#!/usr/bin/env python3
"""Starts the built server in two ways that it has to refuse.

The test runner sets PROGRAM and PORT.
"""
import os
import socket
import subprocess

PORT = int(os.environ["PORT"])


def command(port):
    return [os.environ["PROGRAM"], "--listen", f"127.0.0.1:{port}", "--data", "data"]


def expect(stream, line, wanted):
    stream.write(line + "\n")
    stream.flush()
    assert any(wanted in reply for reply in stream), wanted


assert subprocess.run(command(PORT) + ["--bogus"], timeout=60).returncode == 2

with subprocess.Popen(command(PORT), stdout=subprocess.PIPE) as server:
    try:
        assert b"listening" in server.stdout.readline()
        with socket.create_connection(("127.0.0.1", PORT), 60) as connection:
            ann = connection.makefile("rw")
            expect(ann, "Ann", "You are sworn in")

            # The folder is in use, and the server that has it carries on.
            assert subprocess.run(command(PORT + 1), timeout=60).returncode == 3
            expect(ann, "who", "Ann, Deputy, 0 favours")
    finally:
        server.kill()
