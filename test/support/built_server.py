"""Starts the built server for a script, and calls it as a business would."""
import http.cookiejar
import json
import os
import re
import subprocess
import time
import urllib.request
import uuid

URL = os.environ["URL"]
SETTINGS = {**os.environ, "SMTP": "log"}


def wait_for(find):
    for _ in range(300):
        try:
            if found := find():
                return found
        except OSError:
            pass
        time.sleep(0.1)
    raise TimeoutError("the server didn't get there in 30 seconds")


def start():
    with open("server.log", "a") as log:
        server = subprocess.Popen([os.environ["PROGRAM"]], stdout=log, stderr=log, env=SETTINGS)
    try:
        wait_for(lambda: urllib.request.urlopen(URL + "/healthz"))
    except TimeoutError:
        server.kill()
        raise
    return server


def mailed_code(email):
    """With SMTP=log, the server prints each mail in its log."""
    with open("server.log") as log:
        found = re.search(re.escape(email) + r'": "Your code to join"\n.*mail: +(\S+)\n', log.read())
    return found and found[1]


class Business:
    def __init__(self, name, trade, place="Here", phone=""):
        cookies = urllib.request.HTTPCookieProcessor(http.cookiejar.CookieJar())
        self.opener = urllib.request.build_opener(cookies)
        account = {"name": name, "email": f"{name}@example.com", "password": "a-long-password"}
        self.call("account/join", **account, code=None)
        self.call("account/join", **account, code=wait_for(lambda: mailed_code(account["email"])))
        profile = {"name": name, "place": place, "phone": phone, "note": "", "trade": trade}
        self.call("businesses/set_up", profile=profile)

    def call(self, export, **arguments):
        headers = {"Content-Type": "application/json", "Idempotency-Key": str(uuid.uuid4()), "Origin": URL}
        request = urllib.request.Request(f"{URL}/_calls/{export}", json.dumps(arguments).encode(), headers)
        return json.loads(self.opener.open(request, timeout=30).read() or "null")
