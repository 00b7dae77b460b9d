#!/usr/bin/env python3
"""The longest work lists are printed whole. Build the site, and give its folder in SITE."""
import pathlib
import sys

sys.path.insert(0, str(pathlib.Path(__file__).parent.parent / "test"))
from support.chromium import Chromium
from support.sheets import by_browser, by_button, check_lines, name, plate

# Every stay of the largest plate is broken.
largest = plate(26, 60, ["3" * 60] * 26)
every_stay = [name(row, column) for row in range(26) for column in range(60)]

# Calls that aren't placed have no limit, and the data table prints only 10,000 rows by itself.
overrun = plate(26, 1, ["3" * 390] * 26)
every_call = [name(row, 0) for row in range(26)] * 390

for backup, places in [(largest, every_stay), (overrun, every_call)]:
    for print_it in [by_browser, by_button]:
        print(len(places), "lines", print_it.__name__, flush=True)
        with Chromium() as tab:
            tab.open_backup(backup)
            tab.click("Report")
            check_lines(print_it(tab), places)
