#!/usr/bin/env python3
"""Plays README.md's example on the built server, and checks the files that it names.

The test runner sets PROGRAM and PORT.
"""
import os
import pathlib
import re
import socket
import subprocess

PORT = int(os.environ["PORT"])
PROJECT = pathlib.Path(__file__).resolve().parent.parent
README = (PROJECT / "README.md").read_text()

for path in re.findall(r"\b(?:src|test)/[\w/]*(?:\.\w+)?", README):
    assert (PROJECT / path).exists(), path

example = re.search(r"```text\n(.*?)```", README, re.S)[1].splitlines()
command = [os.environ["PROGRAM"], "--listen", f"127.0.0.1:{PORT}", "--data", "data"]
with subprocess.Popen(command, stdout=subprocess.PIPE) as server:
    try:
        assert b"listening" in server.stdout.readline()
        with socket.create_connection(("127.0.0.1", PORT), 60) as connection:
            replies = connection.makefile("r")
            for line in example:
                if line.startswith("> "):
                    connection.sendall(f"{line[2:]}\n".encode())
                else:
                    assert any(reply.strip() == line.strip() for reply in replies), line
    finally:
        server.kill()
