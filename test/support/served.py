"""Runs the built server for a script, and calls it as the page would."""
import http.client
import json
import os
import re
import socket
import subprocess
import sys
import tempfile
import time

PASSWORD = "a-long-test-password"


def eventually(attempt, awaited="the server"):
    deadline = time.time() + 30
    while time.time() < deadline:
        try:
            if result := attempt():
                return result
        except ConnectionError:
            pass
        time.sleep(0.05)
    sys.exit(f"Gave up waiting for {awaited}.")


class Client:
    def __init__(self, port, email=None):
        self.port, self.cookie = port, ""
        if email:
            self.call("account/sign_in", email=email, password=PASSWORD)

    def call(self, export, **arguments):
        connection = http.client.HTTPConnection("127.0.0.1", self.port, timeout=30)
        headers = {
            "content-type": "application/json",
            "cookie": self.cookie,
            "origin": f"http://127.0.0.1:{self.port}",
        }
        connection.request("POST", f"/_calls/{export}", json.dumps(arguments), headers)
        reply = connection.getresponse()
        body = reply.read()
        connection.close()
        assert reply.status < 300, (export, reply.status, body)
        if cookies := reply.headers.get_all("set-cookie"):
            self.cookie = "; ".join(cookie.split(";")[0] for cookie in cookies)
        return json.loads(body or "null")


def invite(secretary, log_path, name, email, role="member"):
    def codes():
        with open(log_path) as log:
            return re.findall(r"/reset#([\w-]+)", log.read())

    earlier = len(codes())
    secretary.call("people/invite", name=name, email=email, role=role)
    code = eventually(lambda: codes()[earlier:])[0]
    Client(secretary.port).call("reset/set_password", code=code, password=PASSWORD)
    return Client(secretary.port, email)


def serve(check):
    """Starts the program that the command line names, and calls check(port, log_path)."""
    with socket.socket() as probe:
        probe.bind(("127.0.0.1", 0))
        port = probe.getsockname()[1]

    with tempfile.TemporaryDirectory() as folder, open(f"{folder}/log", "w") as log:
        settings = {
            "PORT": str(port),
            "DATA": f"{folder}/data",
            "SMTP": "log",
            "ADMIN_EMAIL": "secretary@example.com",
            "ADMIN_PASSWORD": PASSWORD,
        }
        server = subprocess.Popen([sys.argv[1]], env=os.environ | settings, stdout=log, stderr=log)
        try:
            check(port, log.name)
        finally:
            server.terminate()
            server.wait()
