#!/usr/bin/env python3
# Has sixteen members give 1,000 talks on the built server, each with a card from all the others.
# Then it checks their numbers, and times the Club screen and the meeting screen.
import http.client
import json
import os
import re
import subprocess
import time
import uuid
from concurrent.futures import ThreadPoolExecutor
from pathlib import Path

MEMBERS, TALKS, PASSWORD = 16, 1000, "a-long-password"
LAYOUT = ["account/my_name", "account/is_chair"]
SCREENS = {
    "Club": LAYOUT + ["club/profiles"],
    "meeting": LAYOUT + ["meetings/current", "talks/open_now", "lineup/list", "habits/mine",
                         "talks/my_latest", "club/recent_cures"],
}


class Client:
    def __init__(self):
        self.connection = http.client.HTTPConnection("127.0.0.1", int(os.environ["PORT"]), timeout=60)
        self.cookie = ""

    def call(self, path, **arguments):
        headers = {"Content-Type": "application/json", "Cookie": self.cookie,
                   "Idempotency-Key": str(uuid.uuid4())}
        self.connection.request("POST", f"/_calls/{path}", json.dumps(arguments).encode(), headers)
        self.reply = self.connection.getresponse()
        body = self.reply.read()
        assert self.reply.status == 200, (path, self.reply.status, body)
        return json.loads(body)

    def sign_in(self, name):
        self.call("account/sign_in", email=f"{name}@example.com", password=PASSWORD)
        self.id = self.reply.getheader("stet-signed-in")
        self.cookie = "; ".join(it.split(";")[0] for it in self.reply.headers.get_all("set-cookie"))
        return self


def logged(pattern):
    """Waits for the server's log to have a match."""
    for _ in range(600):
        if found := re.search(pattern, Path("log").read_text(), re.DOTALL):
            return found
        time.sleep(0.05)
    raise AssertionError(f"the log has no {pattern}")


def invite(admin, name):
    admin.call("people/invite", name=name, email=f"{name}@example.com", role="member")
    code = logged(rf'to "{name}@example.com".*?/reset#(\w+)"')[1]
    Client().call("reset/set_password", code=code, password=PASSWORD)
    return Client().sign_in(name)


def hand_in(listener, talk, habits):
    """Every habit is present, so none is cured, and their histories keep growing."""
    blank = {"lines": [{"habit_id": it, "mark": None, "tip": ""} for it in habits], "advice": ""}
    card = {"lines": [{"habit_id": it, "mark": "present", "tip": "t" * 300} for it in habits],
            "advice": "a" * 1000}
    listener.call("cards/hand_in", talk_id=talk, change={"was": blank, "now": card})


def give_talks(admin, members):
    habits = {member: [member.call("habits/choose", name=f"Habit {i}", hint="") for i in range(3)]
              for member in members}
    with ThreadPoolExecutor(MEMBERS) as pool:
        for turn in range(TALKS):
            speaker = members[turn % MEMBERS]
            talk = admin.call("chairing/open", speaker_id=speaker.id, title="Bees")
            listeners = [member for member in members if member is not speaker]
            list(pool.map(lambda listener: hand_in(listener, talk, habits[speaker]), listeners))
            admin.call("chairing/close", id=talk)


def seconds_for(reader, paths):
    began = time.monotonic()
    for path in paths:
        reader.call(path)
    return time.monotonic() - began


def check(reader):
    profiles = reader.call("club/profiles")
    assert len(profiles) == MEMBERS and sum(it["cards_given"] for it in profiles) == 15_000
    assert all(it["cards_given"] == TALKS - it["talks_given"] for it in profiles)
    for screen, paths in SCREENS.items():
        # The best of several, since other tests share the machine.
        seconds = min(seconds_for(reader, paths) for _ in range(20))
        print(f"The {screen} screen took {seconds * 1000:.1f} ms.")
        assert seconds < 0.1


def main():
    settings = {"SMTP": "log", "ADMIN_EMAIL": "admin@example.com", "ADMIN_PASSWORD": PASSWORD}
    with open("log", "w") as log:
        server = subprocess.Popen([os.environ["PROGRAM"]], env={**os.environ, **settings},
                                  stdout=log, stderr=log)
    try:
        logged("listening on")
        admin = Client().sign_in("admin")
        members = [admin] + [invite(admin, f"member{i}") for i in range(1, MEMBERS)]
        give_talks(admin, members)
        check(members[1])
    finally:
        server.terminate()
        server.wait()


if __name__ == "__main__":
    main()
