#!/usr/bin/env python3
"""Every line of the work list is on the printout. A page test can't open the print dialog."""
import random

from support.chromium import Chromium
from support.sheets import by_browser, by_button, check_lines, name, plate, work_pages


def three_broken_stays_and_ninety_out_of_reach():
    keys = ["33" + "1" * 16, "1" * 17 + "3"] + ["1" * 18] * 3
    hidden = [name(row, column) for row in range(5, 10) for column in range(18)]
    for width, height in [(390, 800), (1280, 800), (1920, 1080)]:
        with Chromium() as tab:
            tab.resize(width, height)
            tab.open_backup(plate(10, 18, keys, hidden_rows=range(5, 10)))
            tab.click("Report")
            pdf = by_button(tab)
        check_lines(pdf, ["A1", "A2", "B1"] + hidden)
        text = "".join(work_pages(pdf))
        assert text.count("Broken") == 3 and text.count("Outofreachfrombothsides") == 90


def any_list_however_it_is_looked_at_and_printed(seed):
    draw = random.Random(seed)
    rows, columns = draw.randint(4, 10), draw.randint(10, 40)
    keys = ["".join(draw.choices("123", k=columns)) for _ in range(rows - 1)]
    places = [name(rows - 1, column) for column in range(columns)]
    for row, pressed in enumerate(keys):
        from_low = pressed[::-1] if row % 2 else pressed
        places += [name(row, column) for column, key in enumerate(from_low) if key != "1"]

    with Chromium() as tab:
        tab.resize(draw.randint(320, 1920), draw.randint(500, 1100))
        tab.open_backup(plate(rows, columns, keys, hidden_rows=[rows - 1]))
        tab.click("Report")
        for print_it in draw.sample([by_button, by_browser], 2):
            if column := draw.choice([None, "Stay", "Called", "Cluster"]):
                tab.click(column)
            tab.run(f"scrollTo(0, {draw.random()} * document.body.scrollHeight)")
            check_lines(print_it(tab), places)


three_broken_stays_and_ninety_out_of_reach()
for seed in range(4):
    print("seed", seed)
    any_list_however_it_is_looked_at_and_printed(seed)
