"""Runs the program against stand-ins for the dealer's and the manufacturer's servers."""
import http.server
import json
import os
import subprocess
import threading
import urllib.parse

PAGE_SIZE = 100


def run(command, data, port=0, **options):
    """`data` has what each path returns. A list is sent in pages, and any other path is a 404."""

    class Handler(http.server.BaseHTTPRequestHandler):
        protocol_version = "HTTP/1.1"
        disable_nagle_algorithm = True

        def do_GET(self):
            url = urllib.parse.urlsplit(self.path)
            value = data.get(url.path)
            if isinstance(value, list):
                start = int(urllib.parse.parse_qs(url.query).get("cursor", ["0"])[0])
                end = start + PAGE_SIZE
                value = {"items": value[start:end], "next": str(end) if end < len(value) else None}
            body = json.dumps(value).encode()
            self.send_response(404 if value is None else 200)
            self.send_header("Content-Length", str(len(body)))
            self.end_headers()
            self.wfile.write(body)

        def log_message(self, *_):
            pass

    class Server(http.server.ThreadingHTTPServer):
        request_queue_size = 64

    with Server(("127.0.0.1", port), Handler) as server:
        threading.Thread(target=server.serve_forever, daemon=True).start()
        url = f"http://127.0.0.1:{server.server_port}"
        settings = {
            "DEALER_URL": f"{url}/dealer",
            "DEALER_TOKEN": "placeholder-dealer",
            "MAKER_URL": f"{url}/maker",
            "MAKER_TOKEN": "placeholder-maker",
        }
        try:
            return subprocess.run(command, env={**os.environ, **settings}, timeout=300, **options)
        finally:
            server.shutdown()
