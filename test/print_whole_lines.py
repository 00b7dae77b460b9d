#!/usr/bin/env python3
"""No line of the work list is cut in two. A page test isn't split into sheets of paper."""
import random
import re

from support.chromium import Chromium
from support.sheets import BOXES, by_browser, by_button, check_lines, name, plate, retest, work_pages


def a_note_at_the_foot_of_a_page():
    backup = plate(1, 30, ["3" * 15 + "1" * 15])
    retest(backup, 0, 13, "1")
    backup["notes"] = {"A14": "weeps"}
    line = "A14 stay 14 from the datum end Broken 1 Round 1, inside: broken Retest, inside: sound weeps"
    with Chromium() as tab:
        tab.open_backup(backup)
        tab.click("Report")
        for print_it in [by_browser, by_button]:
            pages = work_pages(print_it(tab))
            assert any(line.replace(" ", "") + BOXES in page for page in pages), "A14 is cut in two"


def lines_of_any_height_on_any_paper(seed):
    draw = random.Random(seed)
    backup = plate(1, 40, ["3" * 40])
    backup["notes"], evidence = {}, {}
    for column in range(40):
        stay, retests, words = name(0, column), draw.choice([0, 0, 1, 2, 7]), draw.choice([0, 1, 33])
        retest(backup, 0, column, "1" * retests)
        backup["notes"][stay] = "weeps " * words
        evidence[stay] = "Round1,inside:broken" + "Retest,inside:sound" * retests + "weeps" * words

    with Chromium() as tab:
        tab.open_backup(backup)
        tab.click("Report")
        # These are A4, A5 and Letter on its side, in inches. The button prints on Letter.
        sizes = [(8.27, 11.69), (5.83, 8.27), (11, 8.5)]
        pdfs = [by_browser(tab, paperWidth=width, paperHeight=height) for width, height in sizes]
        pdfs.append(by_button(tab))

    # A whole line runs from its name to its boxes, with all its tests and its note between.
    for pages in map(work_pages, pdfs):
        for stay, tests_and_note in evidence.items():
            line = rf"{stay}stay\d+fromthe(datum|far)endBroken1{tests_and_note}{BOXES}"
            assert any(re.search(line, page) for page in pages), f"{stay} is cut in two"


def a_line_taller_than_a_page_loses_nothing():
    backup = plate(1, 3, ["333"])
    retest(backup, 0, 1, "1" * 90)
    with Chromium() as tab:
        tab.open_backup(backup)
        tab.click("Report")
        pdf = by_button(tab)
    check_lines(pdf, ["A1", "A2", "A3"])
    assert "".join(work_pages(pdf)).count("Retest,inside:sound") == 90


a_note_at_the_foot_of_a_page()
for seed in range(3):
    print("seed", seed)
    lines_of_any_height_on_any_paper(seed)
a_line_taller_than_a_page_loses_nothing()
