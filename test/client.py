"""What the scripts here share: starting the built server, and calling it as the page would."""
import json
import os
import subprocess
import time
import urllib.error
import urllib.request
from contextlib import contextmanager

SITE = os.environ["URL"]
PASSWORD = "a-long-enough-password"


@contextmanager
def server(data, **settings):
    """Runs the server on the folder `data`, and kills it afterward."""
    environment = os.environ | {"DATA": data} | settings
    process = subprocess.Popen([os.environ["PROGRAM"]], env=environment, stderr=subprocess.DEVNULL)
    try:
        wait_until_serving()
        yield
    finally:
        process.kill()
        process.wait()


def new_browser():
    return urllib.request.build_opener(
        urllib.request.ProxyHandler({}), urllib.request.HTTPCookieProcessor()
    )


def wait_until_serving():
    for _ in range(600):
        try:
            return new_browser().open(f"{SITE}/healthz", timeout=60).close()
        except OSError:
            time.sleep(0.1)
    raise TimeoutError("the server didn't start")


class Refusal(Exception):
    """Its text is the server's reply."""


class Person:
    """Someone who has signed in."""

    def __init__(self, name):
        self.browser = new_browser()
        self.call("account/sign_in", email=f"{name}@example.com", password=PASSWORD)

    def call(self, export, /, **arguments):
        headers = {"Content-Type": "application/json", "Origin": SITE}
        body = json.dumps(arguments).encode()
        request = urllib.request.Request(f"{SITE}/_calls/{export}", body, headers)
        try:
            with self.browser.open(request, timeout=60) as reply:
                return json.load(reply)
        except urllib.error.HTTPError as error:
            raise Refusal(error.read().decode()) from None

    def refusal(self, export, /, **arguments):
        try:
            self.call(export, **arguments)
        except Refusal as refusal:
            return str(refusal)
        raise AssertionError(f"{export} wasn't refused")

    def catch_up(self, stretch):
        """Hands in last month so that the stretch can give, and this one in case it ends."""
        empty = {"figures": {"entries": 0, "lines": 0}, "note": ""}
        for month in self.call("reports/unreported", stretch_id=stretch)["months"][:2]:
            self.call("reports/hand_in", stretch_id=stretch, month=month, **empty)
