#!/usr/bin/env python3
"""Watches which folders the built program syncs, and makes those syncs fail."""
import os
import re
import shutil

from encoders import PLAIN_HEADER_SIZE
from helpers import are_same, attempt, has_strace, run, skip_script

TOP = os.getcwd()
RAW = f"{TOP}/raw"
LOG = f"{TOP}/calls"


def traced_run(reduced, *options, folder=TOP):
    """Reduces a fresh recording, and returns the exit code."""
    shutil.copyfile("original", RAW)
    strace = ["strace", "-f", "-y", "-o", LOG, *options]
    return attempt("reduce", RAW, reduced, under=strace, folder=folder).returncode


def synced_before_first_hole(reduced, folder=TOP):
    assert traced_run(reduced, "-e", "trace=fsync,syncfs,sync,fallocate", folder=folder) == 0
    with open(LOG) as file:
        calls = file.read()
    assert "fallocate(" in calls and not re.search(r"\bsync(fs)?\(", calls)
    return set(re.findall(r"fsync\(\d+<(.*?)>", calls.split("fallocate(")[0]))


def with_ancestors(*folders):
    found = {"/"}
    for folder in folders:
        path = os.path.abspath(folder)
        while path != "/":
            found.add(path)
            path = os.path.dirname(path)
    return found


def test_the_working_folder_is_on_the_way():
    os.makedirs("r/x")
    assert synced_before_first_hole("out", folder="r/x") >= with_ancestors("r/x")


def test_so_is_each_link_in_a_chain():
    for folder in ("near/a", "middle/b", "far/c"):
        os.makedirs(folder)
    os.symlink("../../middle/b/link", "near/a/link")
    os.symlink(f"{TOP}/far/c", "middle/b/link")
    assert synced_before_first_hole("near/a/link/out") >= with_ancestors("near/a", "middle/b", "far/c")


def test_a_way_through_proc_still_leads_to_the_real_folders():
    # No file can be created that way, so this leaves a bare header to take over.
    os.makedirs("real/d")
    assert traced_run("real/d/out") == 0
    os.truncate("real/d/out", PLAIN_HEADER_SIZE)
    assert synced_before_first_hole("/proc/self/cwd/out", folder="real/d") >= with_ancestors("real/d")


def test_only_a_folder_further_up_that_can_never_be_synced_is_passed_over():
    os.makedirs("up/own")
    for error, can_never in (("EINVAL", True), ("EOPNOTSUPP", True), ("EIO", False), ("ENOSPC", False)):
        for folder in ("up", "up/own"):
            reduced = f"up/own/{error}.{os.path.basename(folder)}"
            code = traced_run(reduced, "-P", f"{TOP}/{folder}", "-e", f"inject=fsync:error={error}")
            is_passed_over = can_never and folder == "up"
            assert code == (0 if is_passed_over else 1), (error, folder)
            assert are_same(RAW, "original") != is_passed_over


if not has_strace():
    skip_script("this needs strace")

run("simulate", "original", "--frames", "300", "--channels", "100")
test_the_working_folder_is_on_the_way()
test_so_is_each_link_in_a_chain()
test_a_way_through_proc_still_leads_to_the_real_folders()
test_only_a_folder_further_up_that_can_never_be_synced_is_passed_over()
