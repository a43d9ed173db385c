"""Runs the built server, and calls it, for the scripts in Python."""
import contextlib
import json
import os
import subprocess
import tempfile
import time
import urllib.error
import urllib.request

MAINTAINER = "a-long-token-for-this-script"


def call(path, body=None, token=MAINTAINER, method=None, content_type="application/json"):
    headers = {"authorization": f"Bearer {token}", "content-type": content_type}
    url = f"http://127.0.0.1:{os.environ.get('PORT', 8080)}{path}"
    opener = urllib.request.build_opener(urllib.request.ProxyHandler({}))
    try:
        return opener.open(urllib.request.Request(url, body, headers, method=method), timeout=330).read()
    except urllib.error.HTTPError as refusal:
        return refusal.read()


def post(path, **fields):
    return json.loads(call(path, json.dumps(fields).encode()))


def upload(token, target, file):
    part = b'--a-boundary-of-ours\r\ncontent-disposition: form-data; name='
    form = b"".join([part, b'"file"; filename="f"\r\n\r\n', file, b"\r\n",
                     part, b'"environment"\r\n\r\n{"cc":"gcc"}\r\n--a-boundary-of-ours--\r\n'])
    return call(f"{target}/build", form, token, "PUT", "multipart/form-data; boundary=a-boundary-of-ours")


def wait_until_up():
    for _ in range(300):
        with contextlib.suppress(OSError):
            return call("/healthz")
        time.sleep(0.1)


@contextlib.contextmanager
def running():
    """Starts a server that has no data, and yields its process and its folder."""
    program = os.path.abspath(os.environ.get("PROGRAM", "tmp/main"))
    settings = {**os.environ, "MAINTAINER_TOKENS": f"mia:{MAINTAINER}"}
    with tempfile.TemporaryDirectory() as folder:
        process = subprocess.Popen([program], cwd=folder, env=settings,
                                   stdout=subprocess.DEVNULL, stderr=subprocess.DEVNULL)
        try:
            wait_until_up()
            yield process, folder
        finally:
            process.terminate()
            process.wait()
