"""Shows the program on the made-up day in day.json: python3 demo/run.py PROGRAM [OPTIONS]"""
import json
import pathlib
import sys

import servers

data = json.loads(pathlib.Path(__file__).with_name("day.json").read_text())
sys.exit(servers.run(sys.argv[1:], data).returncode)
