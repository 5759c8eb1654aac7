#!/usr/bin/env python3
# Checks that README.md shows the example's real deal and quote. run.sh checks the quote itself.
import pathlib
import textwrap

project = pathlib.Path(__file__).resolve().parent.parent
readme = (project / "README.md").read_text()
for name in ["deal.json", "quote.txt"]:
    assert textwrap.indent((project / "examples" / name).read_text(), "    ") in readme, name
