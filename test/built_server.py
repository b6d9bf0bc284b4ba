"""What the scripts share: starting the built server, and calling it as the page would."""
import contextlib, json, os, re, subprocess, time, urllib.request

PASSWORD = "a-long-password"


def new_client():
    opener = urllib.request.build_opener(
        urllib.request.ProxyHandler({}), urllib.request.HTTPCookieProcessor())

    def call(route, **arguments):
        request = urllib.request.Request(
            f"{os.environ['URL']}/_calls/{route}", json.dumps(arguments).encode(),
            {"content-type": "application/json"})
        with opener.open(request, timeout=30) as reply:
            return json.load(reply)

    return call


def signed_in(name):
    person = new_client()
    person("account/sign_in", email=f"{name}@example.com", password=PASSWORD)
    return person


def wait_for_log(pattern, count=1):
    for _ in range(600):
        with open("server.log") as log:
            found = re.findall(pattern, log.read())
        if len(found) >= count:
            return found[-1]
        time.sleep(0.05)
    raise TimeoutError(f"the server never logged {pattern}")


@contextlib.contextmanager
def running_server():
    """Serves the folder data/. Cora is the coordinator."""
    settings = {"ADMIN_EMAIL": "cora@example.com", "ADMIN_PASSWORD": PASSWORD, "SMTP": "log"}
    with open("server.log", "w") as output:
        server = subprocess.Popen(
            [os.environ["PROGRAM"]], env=os.environ | settings, stdout=output, stderr=output)
    try:
        wait_for_log(r"ready \d+")
        yield
    finally:
        server.terminate()
        server.wait()
