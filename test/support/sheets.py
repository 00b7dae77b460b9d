"""Plates to print, and what their printouts have to show."""
import base64
import re

from .pdf import page_texts

CALLS = {"1": "sound", "2": "doubtful", "3": "broken"}
TITLE = "WORKLISTFOROTHERPLATE"
FOOTER = "Wheretestsdisagree.*SignedDate"
HEADER = "StayCalledClusterTestsandnotesInspector’sdecision"
BOXES = "RenewWatchAccept"


def name(row, column):
    return f"{chr(65 + row)}{column + 1}"


def plate(rows, columns, keys, hidden_rows=()):
    """A backup after one round, with a string of keys for each row from the top."""
    passes = [{"round": 1, "side": "inside", "row": row, "from": "high" if row % 2 else "low",
               "calls": [CALLS[key] for key in pressed]} for row, pressed in enumerate(keys)]
    marked = [{"row": row, "column": column} for row in hidden_rows for column in range(columns)]
    return {
        "details": {"name": "Other plate"}, "kind": "other", "begun": "2027-01-01T09:00:00Z",
        "sounding": {
            "log": {"pattern": {"rows": rows, "columns": columns}, "passes": passes},
            "pass": passes[-1], "stage": "finished",
            "out_of_reach": {"inside": marked, "outside": marked},
        },
    }


def retest(backup, row, column, keys):
    backup["sounding"]["log"].setdefault("retests", []).extend(
        {"stay": {"row": row, "column": column}, "side": "inside", "call": CALLS[key]}
        for key in keys)


def by_button(tab):
    tab.click("Print")
    return tab.saved_pdf()


def by_browser(tab, **paper):
    """Prints as Ctrl+P does, with none of the page's own code asked first."""
    return base64.b64decode(tab.send("Page.printToPDF", **paper)["data"])


def work_pages(pdf):
    """The text of each page from the work list on, without the headings and the signature."""
    pages = [text.replace(HEADER, "") for text in page_texts(pdf)]
    assert all(pages), "a page is blank"
    first = next(at for at, text in enumerate(pages) if TITLE in text)
    return [re.sub(f"{TITLE}|{FOOTER}", "", text) for text in pages[first:]]


def check_lines(pdf, places):
    """The work list has a line with three boxes for each of these places, and no other."""
    text = "".join(work_pages(pdf))
    printed = re.findall(r"[A-Z]\d+(?:(?:or|to)[A-Z]\d+)?", text)
    assert sorted(printed) == sorted(places), f"{len(printed)} lines in place of {len(places)}"
    assert text.count(BOXES) == len(places), "a line lacks its boxes"
