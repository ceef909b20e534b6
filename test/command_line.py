#!/usr/bin/env python3
"""Checks the built program's answers to a missing file and to --help."""
from shows import lanterns

missing = lanterns("trace", "missing")
assert missing.returncode == 2 and "no such file or folder" in missing.stderr, missing

usage = lanterns("--help")
assert usage.returncode == 0 and "usage" in usage.stdout, usage
