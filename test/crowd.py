#!/usr/bin/env python3
"""Fills the built server with deputies who all act at once, then kills it and starts it again.

The test runner sets PROGRAM and PORT.
"""
import asyncio
import os
import random
import re
import subprocess
import time

PORT = int(os.environ["PORT"])
CROWD = 200
ROUNDS = int(os.environ.get("ROUNDS", "8"))
TREASURES = "crown mitre purse cake trout ladle teapot trumpet".split()
ROOMS = "hall pantry treasury gallery hothouse throne chapel garden bridge moat".split()
LONGEST_SHOUT = "shout " + "ah " * 168 + "!!"  # 512 bytes


def start_server():
    command = [os.environ["PROGRAM"], "--listen", f"127.0.0.1:{PORT}", "--data", "data"]
    server = subprocess.Popen(command, stdout=subprocess.PIPE)
    assert b"listening" in server.stdout.readline()
    return server


class Player:
    async def connect(self):
        self.reader, self.writer = await asyncio.open_connection("127.0.0.1", PORT, limit=1 << 26)
        self.transcript = ""
        return self

    async def read_until(self, ending):
        data = await asyncio.wait_for(self.reader.readuntil(ending.encode()), 60)
        self.transcript += data.decode()
        return data.decode()

    async def ask(self, line):
        """Returns all that arrives until the line has been carried out."""
        self.writer.write(f"{line}\r\nmap\r\n".encode())
        return await self.read_until("UPSTAIRS")


async def make_mischief(player, rng):
    for _ in range(ROUNDS):
        await player.ask("proclaim")
        await player.ask(rng.choice([
            f"go {rng.choice(ROOMS)}", f"take {rng.choice(TREASURES)}", "look", "queue all", "who",
        ]))


async def race_for_names(players, names):
    """Each pair asks for the same name, of the greatest length. Returns everyone's names after."""
    wanted = [names[i - i % 2].ljust(16, "z") for i in range(len(players))]
    replies = await asyncio.gather(*(p.ask(f"rename {name}") for p, name in zip(players, wanted)))
    after = [wanted[i] if "You are now" in reply else names[i] for i, reply in enumerate(replies)]
    assert sorted(name for name in after if len(name) == 16) == sorted(set(wanted))

    await asyncio.gather(*(player.ask("look") for player in players))
    for player in players:
        told = re.findall(r"now Deputy (\w+)\.", player.transcript)
        assert sorted(told) == sorted(set(wanted)), told
    return after


async def survey(player):
    """The whole queue, and the room that each treasure is in."""
    await asyncio.sleep(1)
    while "eyes are shut" in await player.ask("look"):
        await asyncio.sleep(1)
    queue = re.findall(r"^  No\. .*", await player.ask("queue all"), re.M)
    rooms = []
    for treasure in TREASURES:
        reply = await player.ask(f"where {treasure}")
        rooms.append(re.search(rf"the {treasure}(?:,| lying) (.*)\.", reply)[1])
    return queue, rooms


async def fill_the_palace():
    names = [f"Dep{chr(97 + i // 26)}{chr(97 + i % 26)}" for i in range(CROWD)]
    players = [await Player().connect() for _ in names]
    await asyncio.gather(*(player.ask(name) for player, name in zip(players, names)))
    await (await Player().connect()).read_until("The palace is full.")

    # The last player stops reading here, which mustn't hold up the others.
    active = players[:-1]
    players[-1].writer.transport.pause_reading()
    began = time.monotonic()
    await asyncio.gather(*(player.ask(LONGEST_SHOUT) for player in active))
    await asyncio.gather(*(make_mischief(p, random.Random(i)) for i, p in enumerate(active)))
    new_names = await race_for_names(active, names)
    print(f"{len(active)} deputies played for {time.monotonic() - began:.1f} s")

    queue, rooms = await survey(players[0])
    announced = list(range(1, int(re.search(r"\d+", queue[0])[0])))
    assert announced
    for player in active:
        heard = re.findall(r"proclaims? No\. (\d+)", player.transcript)
        assert list(map(int, heard)) == announced, heard
        assert player.transcript.count("ah !!") + player.transcript.count("  > !!") == len(active)
    assert sum(player.transcript.count("You proclaim") for player in active) == len(announced)
    winner = 0 if new_names[0] != names[0] else 1
    seal = re.search(r" ([0-9a-f]{32})", players[winner].transcript)[1]
    return f"{new_names[winner]} {seal}", (queue, rooms), players


async def main():
    server = start_server()
    try:
        name_and_seal, before, _still_connected = await fill_the_palace()
        server.kill()
        server.wait()

        server = start_server()
        player = await Player().connect()
        assert "Welcome back" in await player.ask(name_and_seal)
        assert await survey(player) == before

        server.terminate()
        await player.read_until("The palace is closing")
        assert server.wait(10) == 0
    finally:
        server.kill()


asyncio.run(main())
