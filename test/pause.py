#!/usr/bin/env python3
"""Pauses the built server, as a busy or migrating machine may."""
import signal
import socket
import time
from collections import Counter

from harness import PORT, RURAL, Client, running_server, write_tokens

HELLO_SECONDS = 10


def sign_ins_during_a_pause():
    """Each HELLO is on time, though the whole server is paused until they'd all be late."""
    with running_server() as server:
        sockets = [socket.create_connection(("127.0.0.1", PORT), timeout=60) for _ in range(200)]
        Client("ann")  # The others have been accepted once this has signed in.
        server.send_signal(signal.SIGSTOP)
        for each, name in zip(sockets, RURAL):
            each.sendall(f"HELLO secret-token-of-{name}\n".encode())
        time.sleep(HELLO_SECONDS + 1)
        server.send_signal(signal.SIGCONT)
        replies = Counter(each.makefile().readline() for each in sockets)
        assert replies == {"OK\n": len(sockets)}, replies


write_tokens(RURAL)
sign_ins_during_a_pause()
