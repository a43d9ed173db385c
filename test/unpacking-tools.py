#!/usr/bin/env python3
"""Makes archives whose headers contradict each other. The built server has to refuse each one, or
else list just the files that GNU tar or UnZip unpacks from it."""
import hashlib
import io
import itertools
import os
import pathlib
import shutil
import struct
import subprocess
import sys
import tempfile
import zipfile
import zlib

from archive_pairs import TAR_ENDING, get, header, new_server

SCRIPT = b"echo hello\necho evil\n"
RECORDS = [b"", b"13 comment=x\n", b"11 size=11\n", b"14 path=notes\n"]


def tar_entry(name, content, typeflag=b"0"):
    return header(name, size=len(content), type=typeflag) + content + bytes(-len(content) % 512)


def tars(count):
    """Each has that many pax headers, of either kind."""
    headers = [tar_entry("pax", record, typeflag) for typeflag in [b"x", b"g"] for record in RECORDS]
    for chosen in itertools.product(headers, repeat=count):
        yield b"".join([*chosen, tar_entry("run", SCRIPT), TAR_ENDING])


def zips(count):
    """Each has that many extra fields."""
    fields = [struct.pack("<HHBI", tag, 5 + len(name), 1, zlib.crc32(b"run")) + name
              for tag in [0x7075, 0xCAFE] for name in [b"run", b"notes"]]
    for chosen in itertools.product(fields, repeat=count):
        packed, info = io.BytesIO(), zipfile.ZipInfo("run")
        info.extra = b"".join(chosen)
        with zipfile.ZipFile(packed, "w") as archive:
            archive.writestr(info, SCRIPT)
        yield packed.getvalue()


def unpacked(command, archive):
    with tempfile.NamedTemporaryFile() as file, tempfile.TemporaryDirectory() as folder:
        pathlib.Path(file.name).write_bytes(archive)
        subprocess.run([*command, file.name], cwd=folder, check=True)
        return {path.name: hashlib.sha256(path.read_bytes()).hexdigest()
                for path in pathlib.Path(folder).iterdir()}


if not shutil.which("unzip"):
    pathlib.Path(os.environ["SKIP_FILE"]).write_text("UnZip isn't installed")
    sys.exit()

with new_server() as server:
    for command, make in [(["tar", "xf"], tars), (["unzip", "-q"], zips)]:
        for count in range(4):
            readable = 0
            for archive in make(count):
                server.upload(TAR_ENDING, archive)  # Against an empty tar, every entry is listed.
                listing = get("entries")
                if listing.get("error") != "unreadable_archive":
                    readable += 1
                    listed = {entry["name"]: entry["right"]["sha256"] for entry in listing["entries"]}
                    assert listed == unpacked(command, archive), f"{command[0]} doesn't unpack {listed}"
            assert readable > 0
