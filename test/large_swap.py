#!/usr/bin/env python3
"""Times a swap in all 30 dances. It's apart from large_company.py, to keep each under a minute."""
import sys

sys.dont_write_bytecode = True
import large_company

large_company.main(["twins"])
