"""What the scripts share: the built server, a client for it, and its database."""
import contextlib
import json
import os
import subprocess
import time
import urllib.error
import urllib.request
from decimal import Decimal

PORT = int(os.environ["PORT"])
OWNER = "owner@example.com"
PASSWORD = "soot and cinders"


class Client:
    def __init__(self, port):
        self.url = f"http://127.0.0.1:{port}"
        self.headers = {"content-type": "application/json"}

    def call(self, method, path, body=None, headers={}):
        """Raises an HTTPError if the request is refused."""
        data = None if body is None else json.dumps(body).encode()
        request = urllib.request.Request(self.url + path, data, self.headers | headers, method=method)
        with urllib.request.urlopen(request, timeout=150) as reply:
            text = reply.read().decode("utf-8-sig")
            is_json = reply.headers.get_content_type() == "application/json"
        return json.loads(text, parse_float=Decimal) if is_json else text

    def sign_in(self, email):
        login = self.call("POST", "/login", {"email": email, "password": PASSWORD})
        self.headers["authorization"] = "Bearer " + login["token"]


def sql(statement):
    command = ["psql", os.environ["DATABASE_URL"], "-XAt", "-v", "ON_ERROR_STOP=1", "-c", statement]
    return subprocess.run(command, check=True, stdout=subprocess.PIPE, text=True).stdout.strip()


def wait_until(what, is_true):
    deadline = time.monotonic() + 120
    while not is_true():
        assert time.monotonic() < deadline, f"gave up waiting until {what}"
        time.sleep(0.2)


def log_of(port):
    with open(f"server-{port}.log") as log:
        return log.read()


@contextlib.contextmanager
def running_server(port=PORT, **changed_settings):
    """Yields a client who's signed in as the owner. The server has to last until the block ends."""
    settings = {
        "PORT": str(port),
        "OWNER_EMAIL": OWNER,
        "OWNER_PASSWORD": PASSWORD,
        "MAIL_FROM": "office@example.com",
        "SMTP": "log",
    } | changed_settings
    with open(f"server-{port}.log", "w") as log:
        server = subprocess.Popen([os.environ["PROGRAM"]], env=os.environ | settings, stderr=log)
    owner = Client(port)

    def has_signed_in():
        assert server.poll() is None, "the server stopped"
        try:
            owner.sign_in(OWNER)
        except urllib.error.URLError as error:
            if not isinstance(error.reason, ConnectionRefusedError):
                raise
            return False
        return True

    try:
        wait_until("the server is up", has_signed_in)
        yield owner
        assert server.poll() is None, "the server stopped"
    except Exception:
        print("\n".join(log_of(port).splitlines()[-20:]))
        raise
    finally:
        server.terminate()
        server.wait(60)
