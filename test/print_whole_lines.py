#!/usr/bin/env python3
"""No line of the work list is cut in two. A page test isn't split into sheets of paper."""
from support.chromium import Chromium
from support.sheets import BOXES, by_browser, by_button, plate, retest, work_pages


def a_note_at_the_foot_of_a_page():
    backup = plate(1, 30, ["3" * 15 + "1" * 15])
    retest(backup, 0, 13, "1")
    backup["notes"] = {"A14": "weeps"}
    line = "A14 stay 14 from the datum end Broken 1 Round 1, inside: broken Retest, inside: sound weeps"
    with Chromium() as tab:
        tab.open_backup(backup)
        tab.click("Report")
        for print_it in [by_browser, by_button]:
            pages = work_pages(print_it(tab))
            assert any(line.replace(" ", "") + BOXES in page for page in pages), "A14 is cut in two"


a_note_at_the_foot_of_a_page()
