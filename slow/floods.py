#!/usr/bin/env python3
"""Floods a server that has a million people, from many loopback addresses.

The gate doesn't run this. README.md says how to.
"""
import asyncio
import json
import multiprocessing
import os
import random
import resource
import socket
import subprocess
import sys
import time

SERVER = ("127.0.0.1", int(os.environ["PORT"]))
LONG_SEARCH = "john" + " 1950" * 100 + " ?"

# Each has its query, its numbers of clients and of addresses, and whether the clients hang up.
FLOODS = [
    (LONG_SEARCH, 800, 100, False),
    ("Jon Smiht", 800, 200, False),
    (LONG_SEARCH, 20, 20, True),
    ("j", 800, 100, False),
    (LONG_SEARCH, 1500, 50, False),
]


def write_records():
    rng = random.Random(1)
    words = ["".join(rng.choices("abcdefghijklmnoprstuvw", k=7)) for _ in range(20_000)]

    def word(commonest):
        return commonest if rng.random() < 0.2 else rng.choice(words)

    names = [f"{word('John')} {word('Smith')}" for _ in range(999_999)] + ["Zebedee Quill"]
    plots = [{"number": f"A-{at}"} for at in range(400_000)]
    people = [
        {"name": name, "died": str(1850 + at % 170), "interment": {"plot": f"A-{at % len(plots)}"}}
        for at, name in enumerate(names)
    ]
    with open("records.json", "w") as file:
        json.dump({"cemetery": "Large", "plots": plots, "people": people}, file)


async def keep_asking(query, address, hangs_up):
    loop = asyncio.get_running_loop()
    while True:
        with socket.socket() as client:
            client.setblocking(False)
            try:
                client.bind((address, 0))
                await loop.sock_connect(client, SERVER)
                await loop.sock_sendall(client, f"{query}\r\n".encode())
                while not hangs_up and await loop.sock_recv(client, 65536):
                    pass
            except OSError:
                pass  # A flood goes on, whatever happens to it.
        await asyncio.sleep(0.04 if hangs_up else 0)


def flood(query, clients, addresses, hangs_up):
    async def run_all():
        sources = [f"127.0.1.{1 + at % addresses}" for at in range(clients)]
        await asyncio.gather(*(keep_asking(query, source, hangs_up) for source in sources))

    _, most_files = resource.getrlimit(resource.RLIMIT_NOFILE)
    resource.setrlimit(resource.RLIMIT_NOFILE, (most_files, most_files))
    asyncio.run(asyncio.wait_for(run_all(), 120))


def visit(query, expected):
    """Returns whether the answer was right, and how long it took."""
    started = time.monotonic()
    try:
        with socket.create_connection(SERVER, 40, ("127.0.2.1", 0)) as client:
            client.sendall(f"{query}\r\n".encode())
            answer = client.makefile("rb").read().decode()
    except OSError:
        answer = ""
    return expected in answer, time.monotonic() - started


def survives(query, clients, addresses, hangs_up):
    flooder = multiprocessing.Process(target=flood, args=(query, clients, addresses, hangs_up))
    flooder.start()
    try:
        time.sleep(8)
        visits = [visit("A-1", "Plot:        A-1\r\n") for _ in range(50)]
        visits += [visit("Zebedee Quill", "Name:        Zebedee Quill\r\n") for _ in range(50)]
        assert flooder.is_alive()
    finally:
        flooder.kill()
        flooder.join()

    wrong = sum(not is_right for is_right, _ in visits)
    slowest = max(seconds for _, seconds in visits)
    print(f"{clients} of {query[:14]!r}: {wrong} wrong, and the slowest took {slowest:.3f} s")
    return wrong == 0 and slowest <= 0.5


def with_server(check):
    script = 'ulimit -n 1024; exec "$PROGRAM" --listen "127.0.0.1:$PORT" --records records.json'
    with subprocess.Popen(script, shell=True, stdout=subprocess.PIPE) as server:
        try:
            assert server.stdout.readline(), "the server didn't start"
            return check()
        finally:
            server.terminate()


if __name__ == "__main__":
    write_records()
    results = [with_server(lambda: survives(*each)) for each in FLOODS]
    sys.exit(0 if all(results) else 1)
