# Starts the built server for a script in this folder, and calls its exports as the first officer.
import contextlib
import datetime
import http.client
import json
import os
import subprocess
import time
import uuid

ACCOUNT = {"email": "officer@example.com", "password": "a-password"}


class Officer:
    def __init__(self):
        self.connection = http.client.HTTPConnection("127.0.0.1", int(os.environ["PORT"]))
        self.cookie = ""

    def post(self, export, **arguments):
        headers = {
            "content-type": "application/json",
            "cookie": self.cookie,
            "idempotency-key": str(uuid.uuid4()),
            "origin": os.environ["URL"],
        }
        self.connection.request("POST", f"/_calls/{export}", json.dumps(arguments), headers)
        reply = self.connection.getresponse()
        self.cookie = reply.getheader("set-cookie", self.cookie).split(";")[0]
        return reply.status, reply.read()

    def call(self, export, **arguments):
        status, body = self.post(export, **arguments)
        assert status < 300, f"{export} got {status}: {body[:200]}"
        return json.loads(body or "null")

    def days_ago(self, days):
        today = datetime.date.fromisoformat(self.call("account/me")["today"])
        return str(today - datetime.timedelta(days))


def sign_in_once_started():
    for _ in range(600):
        with contextlib.suppress(ConnectionRefusedError):
            officer = Officer()
            officer.call("account/sign_in", **ACCOUNT)
            return officer
        time.sleep(0.1)
    raise TimeoutError("the server didn't start")


@contextlib.contextmanager
def running():
    settings = {"ADMIN_EMAIL": ACCOUNT["email"], "ADMIN_PASSWORD": ACCOUNT["password"], "SMTP": "log"}
    with open("server.log", "w") as log:
        server = subprocess.Popen(
            [os.environ["PROGRAM"]], env=os.environ | settings, stdout=log, stderr=log
        )
    try:
        yield sign_in_once_started()
    finally:
        server.terminate()
        server.wait()
