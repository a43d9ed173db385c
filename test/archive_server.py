"""Runs the built server for the scripts in Python, most of which compare archives."""
import contextlib
import gzip
import io
import json
import os
import subprocess
import tarfile
import tempfile
import time
import urllib.error
import urllib.parse
import urllib.request

MIB = 1 << 20
GIB = 1 << 30
MAINTAINER = "a-long-token-for-this-script"
LINUX = "/releases/1.0/linux"
TAR_ENDING = bytes(1024)


def call(path, body=None, token=MAINTAINER, method=None, content_type="application/json"):
    headers = {"authorization": f"Bearer {token}", "content-type": content_type}
    url = f"http://127.0.0.1:{os.environ.get('PORT', 8080)}{path}"
    opener = urllib.request.build_opener(urllib.request.ProxyHandler({}))
    try:
        return opener.open(urllib.request.Request(url, body, headers, method=method), timeout=330).read()
    except urllib.error.HTTPError as refusal:
        return refusal.read()


def post(path, **fields):
    return json.loads(call(path, json.dumps(fields).encode()))


def get(route, **query):
    return json.loads(call(f"{LINUX}/{route}?{urllib.parse.urlencode(query)}"))


def upload(token, target, file):
    part = b'--a-boundary-of-ours\r\ncontent-disposition: form-data; name='
    form = b"".join([part, b'"file"; filename="f"\r\n\r\n', file, b"\r\n",
                     part, b'"environment"\r\n\r\n{"cc":"gcc"}\r\n--a-boundary-of-ours--\r\n'])
    return call(f"{target}/build", form, token, "PUT", "multipart/form-data; boundary=a-boundary-of-ours")


class Server:
    def __init__(self, process, folder):
        self.process, self.folder = process, folder
        for _ in range(300):
            with contextlib.suppress(OSError):
                call("/healthz")
                break
            time.sleep(0.1)
        post("/releases", version="1.0", source="commit 4f2a", platforms=["linux"], required=3)
        self.tokens = [post("/builders", name=name, organization=name)["token"] for name in "ab"]

    def upload(self, left, right):
        for token, file in zip(self.tokens, [left, right]):
            reply = upload(token, LINUX, file)
            assert b'"pending"' in reply, reply


@contextlib.contextmanager
def running():
    program = os.path.abspath(os.environ.get("PROGRAM", "tmp/main"))
    settings = {**os.environ, "MAINTAINER_TOKENS": f"mia:{MAINTAINER}"}
    with tempfile.TemporaryDirectory() as folder:
        process = subprocess.Popen([program], cwd=folder, env=settings,
                                   stdout=subprocess.DEVNULL, stderr=subprocess.DEVNULL)
        try:
            yield Server(process, folder)
        finally:
            process.terminate()
            process.wait()


def tar_info(name, **details):
    info = tarfile.TarInfo(name)
    for detail, value in details.items():
        setattr(info, detail, value)
    return info


def header(name, **details):
    return tar_info(name, **details).tobuf(tarfile.PAX_FORMAT)


def gzipped(pieces):
    packed = io.BytesIO()
    with gzip.GzipFile(fileobj=packed, mode="wb", compresslevel=1) as out:
        out.writelines(pieces)
    return packed.getvalue()


def zeros(size):
    return [bytes(MIB)] * (size // MIB) + [bytes(size % MIB)]
