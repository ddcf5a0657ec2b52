#!/usr/bin/env python3
"""Opens a palace that was saved by the last build without favours.

In before_favours.zip, Di has the seal "di" and three honours, and wants to crown the goose. The
test runner sets PROGRAM and PORT.
"""
import contextlib
import os
import pathlib
import socket
import subprocess
import zipfile

PORT = int(os.environ["PORT"])


class Player:
    def __init__(self, connection):
        self.stream = connection.makefile("rw")

    def expect(self, lines, wanted):
        self.stream.write(lines + "\n")
        self.stream.flush()
        assert any(wanted in line for line in self.stream), wanted


@contextlib.contextmanager
def di_on_a_new_server(name="Di"):
    command = [os.environ["PROGRAM"], "--listen", f"127.0.0.1:{PORT}", "--data", "data"]
    with subprocess.Popen(command, stdout=subprocess.PIPE) as server:
        try:
            assert b"listening" in server.stdout.readline()
            with socket.create_connection(("127.0.0.1", PORT), 60) as connection:
                di = Player(connection)
                di.expect(f"{name} di", "Welcome back")
                yield di
        finally:
            server.kill()


os.umask(0o077)
zipfile.ZipFile(pathlib.Path(__file__).with_name("before_favours.zip")).extractall("data")

with di_on_a_new_server() as di:
    di.expect("who", "(3 honours), 6 favours")

with di_on_a_new_server() as di:
    di.expect("who", "(3 honours), 6 favours")
    di.expect("gallery\nproclaim\ntake crown", "The bow is over")
    di.expect("hall\npantry\ngarden\nstand goose\nproclaim\nwho", "(4 honours), 8 favours")

with di_on_a_new_server() as di:
    di.expect("who", "(4 honours), 8 favours")
    di.expect("rename Dinah", "You are now Deputy Dinah.")

with di_on_a_new_server("Dinah") as di:
    di.expect("who", "Dinah, Groom of the Handkerchief (4 honours), 8 favours")
    di.expect("gazette", "Dinah: 4")
