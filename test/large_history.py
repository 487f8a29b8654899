#!/usr/bin/env python3
"""Times a large company with recorded shows, and recording another. It's apart for the same reason as large_swap.py."""
import sys

sys.dont_write_bytecode = True
import large_company

large_company.main(["recorded"])
