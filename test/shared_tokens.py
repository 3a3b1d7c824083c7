#!/usr/bin/env python3
"""The built server won't start if a foreman and a winch share a token or a name."""
import os
import subprocess

for winches in ("yarder:the-token-of-the-foreman", "hemi:the-token-of-the-winch"):
    settings = {"FOREMAN_TOKENS": "hemi:the-token-of-the-foreman", "WINCH_TOKENS": winches, "DATA": "data"}
    run = subprocess.run([os.environ["PROGRAM"]], env=os.environ | settings, capture_output=True, text=True, timeout=30)
    assert run.returncode == 2, run
    assert "FOREMAN_TOKENS" in run.stderr and "WINCH_TOKENS" in run.stderr, run.stderr
    assert not os.path.exists("data")
