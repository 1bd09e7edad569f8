#!/usr/bin/env python3
"""A box: box.py HOST:PORT LAYOUT sends the layout and then standard input, and prints the replies."""
import json
import socket
import sys
import threading

address, layout_path = sys.argv[1:]
host, port = address.rsplit(":", 1)
with open(layout_path, encoding="utf-8") as file:
    layout = json.dumps(json.load(file))
server = socket.create_connection((host, int(port)))


def send():
    server.sendall(layout.encode() + b"\n")
    while chunk := sys.stdin.buffer.raw.read(4096):
        server.sendall(chunk)
    server.shutdown(socket.SHUT_WR)


threading.Thread(target=send, daemon=True).start()
for reply in server.makefile(encoding="utf-8"):
    print(reply, end="", flush=True)
