"""Makes archives, and has the built server compare a pair of them."""
import contextlib
import gzip
import io
import json
import tarfile
import urllib.parse

from harness import call, post, running, upload

MIB = 1 << 20
GIB = 1 << 30
LINUX = "/releases/1.0/linux"
TAR_ENDING = bytes(1024)


class Server:
    """Has a release, and two builders that are too few to confirm it."""

    def __init__(self, process, folder):
        self.process, self.folder = process, folder
        post("/releases", version="1.0", source="commit 4f2a", platforms=["linux"], required=3)
        self.tokens = [post("/builders", name=name, organization=name)["token"] for name in "ab"]

    def upload(self, left, right):
        for token, file in zip(self.tokens, [left, right]):
            reply = upload(token, LINUX, file)
            assert b'"pending"' in reply, reply


@contextlib.contextmanager
def new_server():
    with running() as (process, folder):
        yield Server(process, folder)


def get(route, **query):
    return json.loads(call(f"{LINUX}/{route}?{urllib.parse.urlencode(query)}"))


def tar_info(name, **details):
    info = tarfile.TarInfo(name)
    for detail, value in details.items():
        setattr(info, detail, value)
    return info


def header(name, **details):
    return tar_info(name, **details).tobuf(tarfile.PAX_FORMAT)


def gzipped(pieces):
    packed = io.BytesIO()
    with gzip.GzipFile(fileobj=packed, mode="wb", compresslevel=1) as out:
        out.writelines(pieces)
    return packed.getvalue()


def zeros(size):
    return [bytes(MIB)] * (size // MIB) + [bytes(size % MIB)]
