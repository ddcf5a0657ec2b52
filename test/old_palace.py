#!/usr/bin/env python3
"""Opens palaces that were saved by older builds.

In before_favours.zip, Di has the seal "di" and three honours, and wants to crown the goose. In
confusing_names.zip, Deputy Floor and Deputy Deputy are in the hall, where Floor has just proclaimed
No. 1. The test runner sets PROGRAM and PORT.
"""
import contextlib
import os
import pathlib
import socket
import subprocess
import zipfile

PORT = int(os.environ["PORT"])
FLOORS_SEAL = "7d14cd7de3a6dd64be8e2c908958adb7"
DEPUTYS_SEAL = "259fbfe50958fe836937b3758afae691"


class Player:
    def __init__(self, connection):
        self.stream = connection.makefile("rw")

    def expect(self, lines, wanted):
        self.stream.write(lines + "\n")
        self.stream.flush()
        assert any(wanted in line for line in self.stream), wanted


@contextlib.contextmanager
def on_a_new_server(folder, name_and_seal):
    command = [os.environ["PROGRAM"], "--listen", f"127.0.0.1:{PORT}", "--data", folder]
    with subprocess.Popen(command, stdout=subprocess.PIPE) as server:
        try:
            assert b"listening" in server.stdout.readline()
            with socket.create_connection(("127.0.0.1", PORT), 60) as connection:
                player = Player(connection)
                player.expect(name_and_seal, "Welcome back")
                yield player
        finally:
            server.kill()


def di_on_a_new_server(name="Di"):
    return on_a_new_server("before_favours", f"{name} di")


os.umask(0o077)
for folder in ["before_favours", "confusing_names"]:
    zipfile.ZipFile(pathlib.Path(__file__).with_name(f"{folder}.zip")).extractall(folder)

with di_on_a_new_server() as di:
    di.expect("who", "(3 honours), 6 favours")

with di_on_a_new_server() as di:
    di.expect("who", "(3 honours), 6 favours")
    di.expect("gallery\nproclaim\ntake crown", "The bow is over")
    di.expect("hall\npantry\ngarden\nstand goose\nproclaim\nwho", "(4 honours), 8 favours")

with di_on_a_new_server() as di:
    di.expect("who", "(4 honours), 8 favours")
    di.expect("rename Dinah", "You are now Deputy Dinah.")

with di_on_a_new_server("Dinah") as di:
    di.expect("who", "Dinah, Groom of the Handkerchief (4 honours), 8 favours")
    di.expect("gazette", "Dinah: 4")

with on_a_new_server("confusing_names", f"Deputy {DEPUTYS_SEAL}") as deputy:
    deputy.expect("tell Deputy Deputy hello", "A note from Deputy: hello")

    # The saved bow has to end. These are slowed to two a second, so they last ten seconds.
    deputy.expect("go pantry\n" * 27, "== The Pantry ==")

with on_a_new_server("confusing_names", f"Floor {FLOORS_SEAL}") as floor:
    floor.expect("rename Flora", "You are now Deputy Flora.")

with on_a_new_server("confusing_names", f"Flora {FLOORS_SEAL}") as flora:
    flora.expect("rename Floor", "That name would cause confusion")
    flora.expect("queue", "39 sneezes behind")
