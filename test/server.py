"""What the scripts share: starting the built server, and calling it as a page would."""
import contextlib
import http.cookiejar
import json
import os
import subprocess
import time
import urllib.request

URL = os.environ["URL"]
browser = urllib.request.build_opener(
    urllib.request.ProxyHandler({}),
    urllib.request.HTTPCookieProcessor(http.cookiejar.CookieJar()),
)


def call(export, ensure_ascii=True, **arguments):
    headers = {"content-type": "application/json", "origin": URL}
    body = json.dumps(arguments, ensure_ascii=ensure_ascii).encode()
    request = urllib.request.Request(f"{URL}/_calls/{export}", body, headers)
    return json.loads(browser.open(request, timeout=30).read() or "null")


def wait_for_server():
    for _ in range(300):
        try:
            return browser.open(f"{URL}/healthz", timeout=5)
        except OSError:
            time.sleep(0.1)
    raise SystemExit("the server didn't start")


@contextlib.contextmanager
def running_server():
    settings = {"ADMIN_EMAIL": "admin@example.com", "ADMIN_PASSWORD": "a-password", "DATA": "data"}
    server = subprocess.Popen([os.environ["PROGRAM"]], env=os.environ | settings, stderr=subprocess.DEVNULL)
    try:
        wait_for_server()
        yield
    finally:
        server.terminate()
        server.wait()
