#!/usr/bin/env python3
"""Compares archives that Python and GNU tar wrote, up to the largest allowed, on the built server."""
import hashlib
import io
import pathlib
import subprocess
import tarfile
import tempfile
import zipfile

from archive_pairs import GIB, TAR_ENDING, get, gzipped, header, new_server, tar_info, zeros

NAME = "é" * 40 + "/a b+c&" + "n" * 80
CONTENT = b"built at 12:00"
SHARED = {"kind": "file", "size": 14, "sha256": hashlib.sha256(CONTENT).hexdigest(), "mode": "0755",
          "modified": "2023-11-14T22:13:20"}


def zip_of(pieces):
    packed = io.BytesIO()
    info = zipfile.ZipInfo(NAME, (2023, 11, 14, 22, 13, 20))
    info.external_attr, info.compress_type = 0o100755 << 16, zipfile.ZIP_DEFLATED
    with zipfile.ZipFile(packed, "w") as archive, archive.open(info, "w") as entry:
        entry.writelines(pieces)
    return packed.getvalue()


def tar_of(tar_format):
    packed = io.BytesIO()
    info = tar_info(NAME, size=14, mode=0o755, mtime=1700000000, uid=7, gid=8, uname="ann", gname="dev")
    with tarfile.open(fileobj=packed, mode="w:gz", format=tar_format) as archive:
        archive.addfile(info, io.BytesIO(CONTENT))
    return packed.getvalue()


def v7_tar_of(content):
    with tempfile.TemporaryDirectory() as folder:
        pathlib.Path(folder, "app").mkdir()
        pathlib.Path(folder, "app/run").write_bytes(content)
        command = "tar czf - --format=v7 --owner=0 --group=0 --mtime=@1700000000 app"
        return subprocess.check_output(command.split(), cwd=folder)


with new_server() as server:
    server.upload(v7_tar_of(CONTENT), v7_tar_of(b"built at 13:00"))
    listing = get("entries")
    [only] = listing["entries"]
    assert (only["name"], only["differs"], listing["counts"]["same"]) == ("app/run", ["content"], 1)
    for side in ["left", "right"]:
        assert (listing[side]["format"], only[side]["kind"], only[side]["owner"]) == ("tar.gz", "file", "0:0::")

for tar_format in [tarfile.USTAR_FORMAT, tarfile.GNU_FORMAT, tarfile.PAX_FORMAT]:
    with new_server() as server:
        server.upload(tar_of(tar_format), zip_of([CONTENT]))
        assert get("entries")["entries"] == [{
            "name": NAME, "differs": ["owner"],
            "left": {**SHARED, "owner": "7:8:ann:dev"}, "right": {**SHARED, "owner": None},
        }]
        assert get("differences", entry=NAME)["ranges"] == []

# The sizes differ, so these are compared from their ends, against the way that they unpack.
with new_server() as server:
    rest = gzipped(zeros(GIB - 5))
    largest = gzipped([header(NAME, size=GIB), b"stamp"]) + rest + gzipped([TAR_ENDING])
    server.upload(largest, zip_of(zeros(GIB - 5)))
    [only] = get("differences", entry=NAME)["ranges"]
    assert (only["left"]["hex"], only["right"]["hex"]) == (b"stamp".hex(), ""), only

    too_large = gzipped([header(NAME, size=GIB + 1)]) + rest + gzipped([bytes(517), TAR_ENDING])
    server.upload(largest, too_large)
    for reply in [get("entries"), get("differences", entry=NAME)]:
        assert reply == {"error": "archive_too_large", "message": "The right file unpacks to over 1 GiB."}
    assert get("differences")["ranges"]

with new_server() as server:
    others = gzipped(header(f"f{number}") for number in range(99_999))
    most = others + gzipped([header("last"), TAR_ENDING])
    server.upload(most, others + gzipped([header("last", mtime=1), TAR_ENDING]))
    listing = get("entries")
    assert [entry["name"] for entry in listing["entries"]] == ["last"]
    assert listing["counts"]["same"] == 99_999

    server.upload(most, gzipped([header("first")]) + most)
    assert get("entries")["message"] == "The right file has over 100,000 entries."

    server.upload(most, most + rest)
    assert get("entries")["message"] == "The right file has over 512 MiB of headers and padding."
