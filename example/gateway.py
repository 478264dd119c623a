#!/usr/bin/env python3
"""A stand-in gateway, for trying the program with no sensors: python3 example/gateway.py PORT

It keeps its pumps in memory, and stops by itself after ten minutes. The scripts in test/ build
their own gateways on it.
"""
import sys
import threading
import time
from http.server import BaseHTTPRequestHandler, ThreadingHTTPServer
from urllib.parse import unquote


class Gateway:
    """Holds each device's image as a bytearray, and carries out one call at a time."""

    def __init__(self, images, page_size):
        self.images = images
        self.page_size = page_size
        self.lock = threading.Lock()

    def place(self, index):
        return slice(index * self.page_size, (index + 1) * self.page_size)

    def read(self, device):
        return bytes(self.images[device])

    def write(self, device, index, page):
        """Stores a page, and returns whether to acknowledge it."""
        self.images[device][self.place(index)] = page
        return True

    def serve(self, port=0):
        """Starts to answer calls in the background, and returns its address."""
        server = Server(("127.0.0.1", port), Handler)
        server.gateway = self
        threading.Thread(target=server.serve_forever, daemon=True).start()
        return f"http://127.0.0.1:{server.server_port}"


class Server(ThreadingHTTPServer):
    request_queue_size = 64


class Handler(BaseHTTPRequestHandler):
    protocol_version = "HTTP/1.1"
    disable_nagle_algorithm = True

    def do_GET(self):
        gateway = self.server.gateway
        _, _, device, _ = unquote(self.path).split("/")
        if device not in gateway.images:
            return self.send_error(404)
        with gateway.lock:
            image = gateway.read(device)
        self.send_response(200)
        self.send_header("Content-Length", str(len(image)))
        self.end_headers()
        self.wfile.write(image)

    def do_PUT(self):
        gateway = self.server.gateway
        _, _, device, _, index = unquote(self.path).split("/")
        size = int(self.headers["Content-Length"])
        page = self.rfile.read(size)
        if len(page) != size:
            return  # The program was killed while it sent this.
        with gateway.lock:
            is_acknowledged = gateway.write(device, int(index), page)
        if is_acknowledged:
            self.send_response(204)
            self.end_headers()
        else:
            self.close_connection = True

    def handle(self):
        try:
            super().handle()
        except ConnectionError:
            pass  # The program was killed, or had given up on this call.

    def log_message(self, *_):
        pass


if __name__ == "__main__":
    pumps = {
        "pump-1": bytearray.fromhex("01000000 aaaaaaaa bbbbbbbb cccccccc"),  # in v1
        "pump-2": bytearray.fromhex("02000000 22222222 11111111 00000001"),  # already in v2
    }
    Gateway(pumps, page_size=4).serve(int(sys.argv[1]))
    time.sleep(600)
