"""Starts the built server for a script in test/, and calls it as its page would."""
import contextlib, http.client, json, os, re, subprocess, time, uuid

PASSWORD = "a-long-password"


class Person:
    def __init__(self):
        self.connection = http.client.HTTPConnection("127.0.0.1", int(os.environ["PORT"]), timeout=60)
        self.cookie = ""

    def call(self, export, **arguments):
        headers = {"Content-Type": "application/json", "Idempotency-Key": str(uuid.uuid4()), "Cookie": self.cookie}
        self.connection.request("POST", f"/_calls/{export}", json.dumps(arguments), headers)
        reply = self.connection.getresponse()
        body = reply.read()
        assert reply.status == 200, (export, reply.status, body[:300])
        self.cookie = reply.getheader("Set-Cookie", self.cookie).split(";")[0]
        return json.loads(body)

    def timed(self, label, export, **arguments):
        start = time.monotonic()
        result = self.call(export, **arguments)
        print(f"{label}: {time.monotonic() - start:.3f} s")
        return result


def eventually(attempt):
    for _ in range(300):
        try:
            if result := attempt():
                return result
        except ConnectionError:
            pass
        time.sleep(0.1)
    raise TimeoutError("the server didn't answer")


def signed_in(name):
    person = Person()
    person.call("account/sign_in", email=f"{name}@example.com", password=PASSWORD)
    return person


def invited_biologist():
    admin = eventually(lambda: signed_in("admin"))
    admin.call("people/invite", name="Bea", email="bea@example.com", role="biologist")
    link = eventually(lambda: re.search(r"/reset#([\w.-]+)", open("server.log").read()))
    Person().call("reset/set_password", code=link[1], password=PASSWORD)
    return signed_in("bea")


@contextlib.contextmanager
def open_office():
    """Runs the server, and gives its biologist."""
    settings = {"ADMIN_EMAIL": "admin@example.com", "ADMIN_PASSWORD": PASSWORD, "SMTP": "log"}
    with open("server.log", "w") as log:
        server = subprocess.Popen([os.environ["PROGRAM"]], env=os.environ | settings, stdout=log, stderr=log)
    try:
        yield invited_biologist()
    finally:
        server.terminate()
        server.wait()
