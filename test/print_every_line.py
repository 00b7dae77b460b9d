#!/usr/bin/env python3
"""Every line of the work list is on the printout. A page test can't open the print dialog."""
from support.chromium import Chromium
from support.sheets import by_button, check_lines, name, plate, work_pages


def three_broken_stays_and_ninety_out_of_reach():
    keys = ["33" + "1" * 16, "1" * 17 + "3"] + ["1" * 18] * 3
    hidden = [name(row, column) for row in range(5, 10) for column in range(18)]
    for width, height in [(390, 800), (1280, 800), (1920, 1080)]:
        with Chromium() as tab:
            tab.resize(width, height)
            tab.open_backup(plate(10, 18, keys, hidden_rows=range(5, 10)))
            tab.click("Report")
            pdf = by_button(tab)
        check_lines(pdf, ["A1", "A2", "B1"] + hidden)
        text = "".join(work_pages(pdf))
        assert text.count("Broken") == 3 and text.count("Outofreachfrombothsides") == 90


three_broken_stays_and_ninety_out_of_reach()
