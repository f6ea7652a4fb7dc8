#!/usr/bin/env python3
# Runs the session in README.md on the demo, and expects the output that it shows.
import functools
import http.server
import os
import pathlib
import shutil
import subprocess
import threading

project = pathlib.Path(__file__).resolve().parent.parent
handler = functools.partial(http.server.SimpleHTTPRequestHandler, directory=project / "demo/feeds")
server = http.server.ThreadingHTTPServer(("127.0.0.1", int(os.environ["PORT"])), handler)
threading.Thread(target=server.serve_forever, daemon=True).start()
os.environ["STATE_URL"] = os.environ["URL"] + "/state.json"
os.environ["COUNTY_URL"] = os.environ["URL"] + "/county.json"
shutil.copytree(project / "demo/night", "tmp/night")

session = (project / "README.md").read_text().split("```console\n")[1].split("```")[0]
steps = session.split("$ ")[1:]
assert steps
for step in steps:
    command, expected = step.split("\n", 1)
    command = command.replace("tmp/main", '"$PROGRAM"')
    printed = subprocess.check_output(command, shell=True, text=True)
    assert printed == expected, (command, printed)
