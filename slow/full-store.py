#!/usr/bin/env python3
"""Fills a server's memory until it refuses more, in several ways, and then revokes a builder that has
uploaded for every platform. Run it from the top, after `stet build`."""
import concurrent.futures
import hashlib
import itertools
import json
import os
import sys
import time

sys.path.insert(0, "test")
from harness import call, post, running, upload

PLATFORMS = [f"{number:0100}" for number in range(100)]


def pending_uploads(target, tokens):
    yield upload(tokens[-1], target, b"A")


def many_builders(target, tokens):
    for token in tokens:
        yield upload(token, target, b"A")


def long_settlements(target, tokens):
    for token, file in zip(tokens[-5:], [b"A", b"A", b"B", b"B", b"A"]):
        yield upload(token, target, file)
    a, b = (hashlib.sha256(file).hexdigest() for file in [b"A", b"B"])
    decision = {"chosen": a, "rejected": [b], "reason": "r" * 64_000}
    yield call(f"{target}/settlement", json.dumps(decision).encode(), method="PUT")


def fill(steps, tokens):
    """Returns the versions that were declared before something was refused."""
    def fits(target):
        return all(b'"error"' not in reply for reply in steps(target, tokens))

    with concurrent.futures.ThreadPoolExecutor(8) as pool:
        for version in itertools.count():
            if "error" in post("/releases", version=str(version), source="s", platforms=PLATFORMS):
                return range(version)
            if not all(list(pool.map(fits, [f"/releases/{version}/{name}" for name in PLATFORMS]))):
                return range(version + 1)


os.environ["STET_MEMORY"] = "128M"
for steps in [long_settlements, many_builders, pending_uploads]:
    with running():
        names = [f"{number:b>100}" for number in range(25)]
        tokens = [post("/builders", name=name, organization=name)["token"] for name in names]
        versions = fill(steps, tokens)
        assert len(versions) > 10, "it was refused too soon"

        started = time.monotonic()
        refusal = call(f"/builders/{names[-1]}", method="DELETE")
        print(f"{steps.__name__}: {len(versions)} releases, {time.monotonic() - started:.1f} s", flush=True)
        assert refusal == b"", refusal
        assert json.loads(call("/builders", token=tokens[-1]))["error"] == "bad_key"
        for version, platform in itertools.product(versions, PLATFORMS):
            groups = json.loads(call(f"/releases/{version}/{platform}/groups"))["groups"]
            assert all(names[-1] not in group["organizations"] for group in groups)
