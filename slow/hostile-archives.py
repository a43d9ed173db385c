#!/usr/bin/env python3
"""Compares the costliest archives that we can think of, each on a new server. It fails if that takes
over 256 MB, holds up another request or leaves a file. Run it from the top, after `stet build`, with
the names of any cases that you want alone."""
import concurrent.futures
import io
import os
import pathlib
import random
import sys
import tarfile
import time
import zipfile

sys.path.insert(0, "test")
from archive_pairs import GIB, MIB, TAR_ENDING, get, gzipped, header, new_server, zeros
from harness import call

# Each case makes one side's file, given b"0" or b"1". This much fits in an upload.
ROOM = 255 * MIB


def small(side):
    return gzipped([header("a", size=2048), (side + bytes(15)) * 128, TAR_ENDING])


def dense(side):
    table = bytes(byte % 2 for byte in range(256))
    block = gzipped([random.Random(1).randbytes(MIB).translate(table)])
    start = gzipped([header("a", size=GIB), (side + bytes(MIB // 128 - 1)) * 128])
    return start + block * 1023 + gzipped([TAR_ENDING])


def many_names(side):
    numbers = random.Random(side).sample(range(100_000), 100_000)
    return gzipped([header(f"{number:0330}{side.decode()}", uname="u", gname="g") for number in numbers]
                   + [TAR_ENDING])


def largest_page(side):
    escaped = "\1" * 8180
    page = [header(f"{escaped}{number}", uname=escaped + side.decode()) for number in range(200)]
    others = [header(f"{number:0298}{side.decode()}", uname="u", gname="g") for number in range(99_800)]
    return gzipped(page + others + [TAR_ENDING])


def shared_link_target(side):
    target = tarfile.TarInfo.create_pax_global_header({"linkpath": side.decode() * (MIB - 100)})
    return gzipped([target] + [header(str(number), type=tarfile.SYMTYPE) for number in range(100_000)])


def tiny_pax_records(side):
    records = gzipped([header("x", type=b"x", size=MIB), b"8 uid=1\n" * (MIB // 8)])
    return b"".join(records + gzipped([header(str(number))]) for number in range(500)) + small(side)


def empty_members(side):
    return gzipped([]) * (ROOM // 20) + small(side)


def with_blocks(blocks, side):
    file = small(side)
    return file[:10] + blocks * (ROOM // len(blocks)) + file[10:]


def empty_fixed_blocks(side):
    return with_blocks(bytes.fromhex("0208208000"), side)


def empty_dynamic_blocks(side):
    # Each is a (value, width). The only literal is the end of the block.
    lengths = [(int(symbol in (2, 17)), 3) for symbol in range(18)]
    fields = [(4, 3), (0, 10), (14, 4), *lengths, (1, 1), (127, 7), (1, 1), (107, 7), (0, 3)]
    bits = "".join(f"{value:0{width}b}" for value, width in reversed(fields)) * 8
    return with_blocks(int(bits, 2).to_bytes(len(bits) // 8, "little"), side)


def long_gzip_name(side):
    file = small(side)
    return file[:3] + b"\x08" + file[4:10] + b"n" * ROOM + b"\0" + file[10:]


def zeros_after_gzip(side):
    return b"".join([small(side), *zeros(ROOM)])


def backward_zip(side):
    packed = io.BytesIO()
    with zipfile.ZipFile(packed, "w", zipfile.ZIP_DEFLATED) as archive:
        for number in range(65_535):
            archive.writestr(f"{number:0500}", side)
        archive.filelist.reverse()
    return packed.getvalue()


# With each are the refusals that `entries` and `entry=a` should give.
CASES = [
    (dense, None, None),
    (many_names, None, "no_entry"),
    (largest_page, None, "no_entry"),
    (shared_link_target, "archive_too_large", "archive_too_large"),
    (tiny_pax_records, None, None),
    (empty_members, None, None),
    (empty_fixed_blocks, None, None),
    (empty_dynamic_blocks, None, None),
    (long_gzip_name, None, None),
    (zeros_after_gzip, None, None),
    (backward_zip, None, "no_entry"),
]


def is_harmless(server, label, refusal, route, **query):
    files = set(pathlib.Path(server.folder).rglob("*"))
    started, longest_wait = time.monotonic(), 0
    with concurrent.futures.ThreadPoolExecutor() as pool:
        reply = pool.submit(get, route, limit=200, **query)
        while not reply.done():
            sent = time.monotonic()
            call("/releases")
            longest_wait = max(longest_wait, time.monotonic() - sent)
            time.sleep(0.01)

    status = pathlib.Path(f"/proc/{server.process.pid}/status").read_text()
    peak = int(status.split("VmHWM:")[1].split()[0]) * 1024 / 1e6
    print(f"{label}, {route}: {time.monotonic() - started:.1f} s, {peak:.0f} MB, "
          f"others waited {longest_wait * 1000:.0f} ms. {reply.result().get('message', '')}", flush=True)
    return (reply.result().get("error") == refusal and peak < 256 and longest_wait < 0.1
            and files == set(pathlib.Path(server.folder).rglob("*")))


# With several cores, another could answer while the comparison held up its own.
os.sched_setaffinity(0, [min(os.sched_getaffinity(0))])

failed = []
for make, on_listing, on_entry in CASES:
    label = make.__name__
    if sys.argv[1:] and label not in sys.argv:
        continue
    with new_server() as server:
        server.upload(make(b"0"), make(b"1"))
        if not all([is_harmless(server, label, on_listing, "entries"),
                    is_harmless(server, label, on_entry, "differences", entry="a")]):
            failed.append(label)

sys.exit(f"failed: {', '.join(failed)}" if failed else 0)
